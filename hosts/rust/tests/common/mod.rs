//! What the tests share.

/// The row and column of the twin of `stack[outer][inner]`.
pub fn twin_of(outer: usize, inner: usize) -> (usize, usize) {
    // AU, CG, GC, UA, GU, UG turn into UA, GC, CG, AU, UG, GU.
    const TURNED: [usize; 6] = [3, 2, 1, 0, 5, 4];
    (TURNED[inner], TURNED[outer])
}
