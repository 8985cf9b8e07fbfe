# Notes

## Open questions
- **Should a flap push a loose flap out of its way?** The spec says that a fold stops, so nothing is pushed. A plan has to hold a springy flap down until another covers it.
- **Are webbed corners needed?** Creases that form a ring on the flat sheet are refused, since thick panels that keep their shape can't in general fold that way. Rings that glue closes are fine.
- **Who says what the right order of flaps is?** The spec lists no such input, so the library works it out: two folds are in the wrong order if their panels collide, and wouldn't the other way round.

## Rules that must always hold
1. A panel keeps its shape, and stays attached along its creases.
2. No panel passes through another, however fast it's folded.
3. A fold stops at its last clear step, and only if something is really in its way. I'm told which fold was stopped first, and by what.
4. Glue bonds only after facing patches have touched for the full count of ticks, without a break. Every joint that doesn't bond is reported.
5. A bond never comes apart.
6. Stacked flaps keep their order until one is unfolded.
7. A crease springs back only when neither a fold nor glue holds it.
