// The shelf, where the artist keeps pieces.

pub var is_showing = false

pub fn show() { @is_showing = true }

pub fn close() { @is_showing = false }
