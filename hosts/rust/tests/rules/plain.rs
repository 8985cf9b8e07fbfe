//! Slow, plain geometry that shares no code or method with the library's.

use stet_carton::*;

pub type Vector = [f64; 3];

pub fn add(a: Vector, b: Vector, times: f64) -> Vector {
    [0, 1, 2].map(|i| a[i] + b[i] * times)
}

fn dot(a: Vector, b: Vector) -> f64 {
    a[0] * b[0] + a[1] * b[1] + a[2] * b[2]
}

pub fn distance(a: Vector, b: Vector) -> f64 {
    let difference = add(a, b, -1.0);
    dot(difference, difference).sqrt()
}

/// A point on a counterclockwise outline's edge, and the unit vector that points out across it.
pub fn side(outline: &[Point], index: usize) -> (Vector, Vector) {
    let (a, b) = (&outline[index], &outline[(index + 1) % outline.len()]);
    let length = (b.x - a.x).hypot(b.y - a.y);
    (
        [a.x, a.y, 0.0],
        [(b.y - a.y) / length, (a.x - b.x) / length, 0.0],
    )
}

/// Bends a point about the crease that `panel` hangs from, or undoes that if `way` is -1.
fn bend(design: &Design, degrees: &[f64], panel: usize, way: f64, point: Vector) -> Vector {
    let angle = degrees[panel - 1];
    let (mut pivot, to_parent) = side(&design.panels[panel].outline, 0);
    pivot[2] = (0.5 + design.creases[panel - 1].radius) * angle.signum();

    let (out, up) = (
        -dot(add(point, pivot, -1.0), to_parent),
        point[2] - pivot[2],
    );
    let (sin, cos) = (angle * way).to_radians().sin_cos();
    let mut bent = add(point, to_parent, out - (out * cos - up * sin));
    bent[2] = pivot[2] + out * sin + up * cos;
    bent
}

/// Where a point of panel `from` is, as seen from panel `to`.
pub fn carry(design: &Design, degrees: &[f64], from: usize, to: usize, point: Vector) -> Vector {
    let parent = |panel: usize| design.creases[panel - 1].panels.0;
    if from > to {
        carry(
            design,
            degrees,
            parent(from),
            to,
            bend(design, degrees, from, 1.0, point),
        )
    } else if from < to {
        bend(
            design,
            degrees,
            to,
            -1.0,
            carry(design, degrees, from, parent(to), point),
        )
    } else {
        point
    }
}

/// Whether a line on the rim of either panel reaches more than `depth` inside the other.
pub fn overlap(design: &Design, degrees: &[f64], a: usize, b: usize, depth: f64) -> bool {
    [(a, b), (b, a)].into_iter().any(|(from, to)| {
        let [origin, x, y, z] = [[0.0; 3], [1.0, 0.0, 0.0], [0.0, 1.0, 0.0], [0.0, 0.0, 1.0]]
            .map(|point| carry(design, degrees, from, to, point));
        let [x, y, z] = [x, y, z].map(|tip| add(tip, origin, -1.0));
        let outline = &design.panels[from].outline;
        let corner = |i: usize, height| {
            let point = &outline[i % outline.len()];
            add(add(add(origin, x, point.x), y, point.y), z, height)
        };

        let faces = faces(&design.panels[to].outline);
        let enters = |start, end| pierces(&faces, start, end, depth);
        (0..outline.len()).any(|i| {
            enters(corner(i, -0.5), corner(i, 0.5))
                || [-0.5, 0.0, 0.5]
                    .into_iter()
                    .any(|z| enters(corner(i, z), corner(i + 1, z)))
        })
    })
}

/// A point on each face of a panel, with that face's outward direction.
fn faces(outline: &[Point]) -> Vec<(Vector, Vector)> {
    let flats = [1.0, -1.0].map(|z| ([0.0, 0.0, z / 2.0], [0.0, 0.0, z]));
    let sides = (0..outline.len()).map(|i| side(outline, i));
    flats.into_iter().chain(sides).collect()
}

/// Cuts a segment by each face of a panel, and sees whether any of it is left.
fn pierces(faces: &[(Vector, Vector)], start: Vector, end: Vector, depth: f64) -> bool {
    let (mut low, mut high) = (0.0_f64, 1.0_f64);
    for &(on_face, outward) in faces {
        let [a, b] = [start, end].map(|point| dot(add(point, on_face, -1.0), outward) + depth);
        match (a > 0.0, b > 0.0) {
            (true, true) => return false,
            (true, false) => low = low.max(a / (a - b)),
            (false, true) => high = high.min(a / (a - b)),
            (false, false) => {}
        }
    }
    low < high
}
