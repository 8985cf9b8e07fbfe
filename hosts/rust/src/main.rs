//! Folds the shipping case by two good plans and two bad ones, and prints what happens.

use shipping_case::{design, design_with_loose_flaps, plan, plan_with_loose_flaps, PANELS, STAGES};
use std::error::Error;
use stet_carton::{Design, Fold, Folding};

fn main() -> Result<(), Box<dyn Error>> {
    let [tab, walls, short_flaps, long_flaps] = STAGES;
    try_plan("As designed", &design(), &plan(&STAGES, 120))?;
    try_plan(
        "Closed by pushing",
        &design_with_loose_flaps(),
        &plan_with_loose_flaps(short_flaps, long_flaps),
    )?;
    try_plan(
        "Long flaps first",
        &design(),
        &plan(&[tab, walls, long_flaps, short_flaps], 120),
    )?;
    try_plan("Let go too soon", &design(), &plan(&[tab, walls], 80))
}

fn try_plan(title: &str, design: &Design, folds: &[Fold]) -> Result<(), Box<dyn Error>> {
    let mut folding = Folding::new(design, folds)?;
    while !folding.is_finished()? {
        folding.step()?; // A viewer would draw folding.poses() after each step.
    }

    println!("{title} ({} ticks)", folding.tick()?);
    let report = folding.report()?;
    if let Some(obstruction) = report.first_obstruction()? {
        println!("  OBSTRUCTED: {obstruction}");
    }
    for missed in &report.missed {
        println!("  MISSED: {missed}");
    }
    for push in &report.pushes {
        println!("  {push}");
    }
    for bonded in &report.bonded {
        println!("  joint {} bonded in tick {}", bonded.joint, bonded.tick);
    }
    for stacking in folding.stackings()? {
        println!(
            "  the {} lies on the {}",
            PANELS[stacking.upper], PANELS[stacking.lower]
        );
    }
    Ok(())
}
