//! Checks the rules in NOTES.md on every tick of many random cartons.

mod glue;
mod moments;
mod motion;
mod obstacle;
mod order;
mod plain;
mod pushes;
mod random;
mod run;
mod slow;
mod springs;
mod stacks;
mod vary;
mod waits;
