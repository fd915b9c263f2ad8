//! What the test files share.

// Each of them uses only some of this.
#![allow(dead_code)]

pub mod judge;
pub mod program;
pub mod tape;
