//! Slow, plain geometry that shares no code or method with the library's.

use stet_carton::*;

pub type Vector = [f64; 3];

/// A gap or a tilt that's exactly at a limit is within it, though rounding may add this much.
pub const ROUNDING: f64 = 1e-7;

pub fn add(a: Vector, b: Vector, times: f64) -> Vector {
    [0, 1, 2].map(|i| a[i] + b[i] * times)
}

fn dot(a: Vector, b: Vector) -> f64 {
    a[0] * b[0] + a[1] * b[1] + a[2] * b[2]
}

pub fn distance(a: Vector, b: Vector) -> f64 {
    let difference = add(a, b, -1.0);
    dot(difference, difference).sqrt()
}

/// A point on a plane, and the unit vector that points out across it.
type Plane = (Vector, Vector);

fn height((on_plane, outward): Plane, point: Vector) -> f64 {
    dot(add(point, on_plane, -1.0), outward)
}

/// The plane that stands on one edge of a counterclockwise outline.
pub fn side(outline: &[Point], index: usize) -> Plane {
    let (a, b) = (&outline[index], &outline[(index + 1) % outline.len()]);
    let length = (b.x - a.x).hypot(b.y - a.y);
    (
        [a.x, a.y, 0.0],
        [(b.y - a.y) / length, (a.x - b.x) / length, 0.0],
    )
}

fn sides(outline: &[Point]) -> impl Iterator<Item = Plane> + '_ {
    (0..outline.len()).map(|i| side(outline, i))
}

/// A crease on the way from one panel to another. Its plane points the way that we're going.
#[derive(Clone, Copy)]
struct Crossing {
    crease: usize,
    plane: Plane,
}

/// A design's shape.
pub struct Shape {
    /// The design, with its lengths in thicknesses and its outlines counterclockwise.
    pub design: Design,
    faces: Vec<Vec<Plane>>,
    /// The way from each panel to each other.
    routes: Vec<Vec<Vec<Crossing>>>,
}

impl Shape {
    pub fn new(design: &Design) -> Shape {
        let mut design = design.clone();
        let scale = 1.0 / design.thickness;
        rescale(&mut design, scale);
        for outline in outlines(&mut design) {
            wind_counterclockwise(outline);
        }

        let routes = (0..design.panels.len())
            .map(|from| routes_from(&design, from))
            .collect();
        let faces = design
            .panels
            .iter()
            .map(|panel| faces(&panel.outline))
            .collect();
        Shape {
            design,
            faces,
            routes,
        }
    }

    pub fn is_between(&self, crease: usize, a: usize, b: usize) -> bool {
        self.between(a, b).any(|each| each == crease)
    }

    /// The creases on the way from one panel to another, in order.
    pub fn between(&self, from: usize, to: usize) -> impl Iterator<Item = usize> + '_ {
        self.routes[from][to].iter().map(|each| each.crease)
    }

    /// Whether a panel swings when a crease turns.
    pub fn hangs_from(&self, panel: usize, crease: usize) -> bool {
        self.is_between(crease, panel, self.design.base)
    }

    /// Where a point of panel `from` is, as seen from panel `to`.
    pub fn carry(&self, degrees: &[f64], from: usize, to: usize, mut point: Vector) -> Vector {
        for &Crossing { crease, plane } in &self.routes[from][to] {
            let lift = (0.5 + self.design.creases[crease].radius) * degrees[crease].signum();
            let (out, up) = (-height(plane, point), point[2] - lift);
            let (sin, cos) = degrees[crease].to_radians().sin_cos();
            point = add(point, plane.1, out - (out * cos - up * sin));
            point[2] = lift + out * sin + up * cos;
        }
        point
    }

    /// Whether a line on the rim of either panel reaches more than `depth` inside the other.
    pub fn overlap(&self, degrees: &[f64], a: usize, b: usize, depth: f64) -> bool {
        [(a, b), (b, a)].into_iter().any(|(from, to)| {
            let [origin, x, y, z] = [[0.0; 3], [1.0, 0.0, 0.0], [0.0, 1.0, 0.0], [0.0, 0.0, 1.0]]
                .map(|point| self.carry(degrees, from, to, point));
            let [x, y, z] = [x, y, z].map(|tip| add(tip, origin, -1.0));
            let outline = &self.design.panels[from].outline;
            let corner = |i: usize, height| {
                let point = &outline[i % outline.len()];
                add(add(add(origin, x, point.x), y, point.y), z, height)
            };

            let enters = |start, end| pierces(&self.faces[to], start, end, depth);
            (0..outline.len()).any(|i| {
                enters(corner(i, -0.5), corner(i, 0.5))
                    || [-0.5, 0.0, 0.5]
                        .into_iter()
                        .any(|z| enters(corner(i, z), corner(i + 1, z)))
            })
        })
    }

    /// The corners of a patch, as seen from a panel.
    fn corners(&self, degrees: &[f64], patch: &Patch, seen_from: usize) -> Vec<Vector> {
        let z = outward(patch.face) / 2.0;
        let place = |p: &Point| self.carry(degrees, patch.panel, seen_from, [p.x, p.y, z]);
        patch.outline.iter().map(place).collect()
    }

    /// The cosine of the tilt between two faces, which is negative unless they point opposite ways.
    fn opposition(&self, degrees: &[f64], a: (usize, Face), b: (usize, Face)) -> f64 {
        let height = |z| self.carry(degrees, a.0, b.0, [0.0, 0.0, z])[2];
        (height(0.0) - height(outward(a.1))) * outward(b.1)
    }

    /// The narrowest and widest gaps where one patch lies over another, if it does so within
    /// `max_tilt` degrees of parallel.
    pub fn gaps(
        &self,
        degrees: &[f64],
        over: &Patch,
        under: &Patch,
        max_tilt: f64,
    ) -> Option<(f64, f64)> {
        let cosine = self.opposition(degrees, (over.panel, over.face), (under.panel, under.face));
        if cosine < (max_tilt + ROUNDING).to_radians().cos() {
            return None;
        }

        let spots = self.lying_over(degrees, over, under).into_iter();
        let mut gaps: Vec<_> = spots
            .map(|[_, _, z]| z * outward(under.face) - 0.5)
            .collect();
        gaps.sort_by(f64::total_cmp);
        let is_behind = *gaps.first()? < -0.5;
        (!is_behind).then(|| (gaps[0], gaps[gaps.len() - 1]))
    }

    /// The corners of the part of one patch that lies over another, as seen from the other.
    pub fn lying_over(&self, degrees: &[f64], over: &Patch, under: &Patch) -> Vec<Vector> {
        let cosine = self.opposition(degrees, (over.panel, over.face), (under.panel, under.face));
        let corners = self.corners(degrees, over, under.panel);
        let mut shadow: Vec<_> = corners.iter().map(|&[x, y, _]| Point { x, y }).collect();
        wind_counterclockwise(&mut shadow);
        let inset = |(point, out): Plane| (add(point, out, -0.025 - ROUNDING), out);
        let walls: Vec<_> = sides(&under.outline)
            .map(inset)
            .chain(sides(&shadow))
            .collect();

        // The gap is measured square to `under`, and so at a slant to `over`.
        let raise = |[x, y, _]: Vector| {
            let seen = self.carry(
                degrees,
                under.panel,
                over.panel,
                [x, y, outward(under.face) / 2.0],
            );
            let gap = (seen[2] * outward(over.face) - 0.5) / cosine;
            [x, y, (0.5 + gap) * outward(under.face)]
        };
        corners_within(&walls).into_iter().map(raise).collect()
    }
}

pub fn outward(face: Face) -> f64 {
    if face == Face::Front {
        1.0
    } else {
        -1.0
    }
}

/// The corners of the area that's behind all of some upright planes, found by trying every pair.
fn corners_within(walls: &[Plane]) -> Vec<Vector> {
    let mut corners = Vec::new();
    for (i, &(start, [x, y, _])) in walls.iter().enumerate() {
        let along = [-y, x, 0.0];
        for &other in walls[..i]
            .iter()
            .filter(|other| dot(along, other.1).abs() > 1e-9)
        {
            let corner = add(start, along, -height(other, start) / dot(along, other.1));
            if walls.iter().all(|&wall| height(wall, corner) < 1e-10) {
                corners.push(corner);
            }
        }
    }
    corners
}

fn wind_counterclockwise(outline: &mut [Point]) {
    if height(side(outline, 0), [outline[2].x, outline[2].y, 0.0]) > 0.0 {
        outline.reverse();
    }
}

/// The outlines of all the panels and patches.
pub fn outlines(design: &mut Design) -> impl Iterator<Item = &mut Vec<Point>> {
    let panels = design.panels.iter_mut().map(|panel| &mut panel.outline);
    let joints = design.joints.iter_mut();
    panels.chain(joints.flat_map(|joint| [&mut joint.tab.outline, &mut joint.landing.outline]))
}

pub fn rescale(design: &mut Design, scale: f64) {
    design.thickness *= scale;
    for crease in &mut design.creases {
        crease.radius *= scale;
    }
    for point in outlines(design).flatten() {
        (point.x, point.y) = (point.x * scale, point.y * scale);
    }
}

fn routes_from(design: &Design, from: usize) -> Vec<Vec<Crossing>> {
    let mut routes = vec![vec![]; design.panels.len()];
    let mut reached = vec![from];
    while reached.len() < routes.len() {
        for (crease, &Crease { panels: (a, b), .. }) in design.creases.iter().enumerate() {
            let (near, far) = if reached.contains(&a) { (a, b) } else { (b, a) };
            if reached.contains(&near) && !reached.contains(&far) {
                let plane = shared_side(&design.panels[near].outline, &design.panels[far].outline);
                routes[far] = [&routes[near][..], &[Crossing { crease, plane }]].concat();
                reached.push(far);
            }
        }
    }
    routes
}

/// The side of `near` that `far` stands on.
fn shared_side(near: &[Point], far: &[Point]) -> Plane {
    let is_shared = |&plane: &Plane| {
        let mut heights: Vec<_> = far.iter().map(|p| height(plane, [p.x, p.y, 0.0])).collect();
        heights.sort_by(f64::total_cmp);
        heights[..2].iter().all(|height| height.abs() < 1e-6)
    };
    sides(near).find(is_shared).expect("a shared edge")
}

fn faces(outline: &[Point]) -> Vec<Plane> {
    let flats = [1.0, -1.0].map(|z| ([0.0, 0.0, z / 2.0], [0.0, 0.0, z]));
    flats.into_iter().chain(sides(outline)).collect()
}

/// Cuts a segment by each face of a panel, and sees whether any of it is left.
fn pierces(faces: &[Plane], start: Vector, end: Vector, depth: f64) -> bool {
    let (mut low, mut high) = (0.0_f64, 1.0_f64);
    for &face in faces {
        let [a, b] = [start, end].map(|point| height(face, point) + depth);
        match (a > 0.0, b > 0.0) {
            (true, true) => return false,
            (true, false) => low = low.max(a / (a - b)),
            (false, true) => high = high.min(a / (a - b)),
            (false, false) => {}
        }
    }
    low < high
}
