//! Checks the rules in NOTES.md on every tick of many random cartons.

// What the tests share.
mod obstacle;
mod plain;
mod random;
mod run;
mod timing;
mod vary;

// The tests, by topic. None of these uses another.
mod glue;
mod moments;
mod motion;
mod order;
mod pushes;
mod replays;
mod springs;
mod stacks;
mod waits;
