// What the editor gets back.

// A rigid motion, as the columns of a 4 by 4 matrix. It takes (x, y, z, 1) on the flat sheet to its
// place in the carton. The middle of the board is at z = 0, and its front at half the thickness.
pub data Pose { columns: [[F64; 4]; 4] }
