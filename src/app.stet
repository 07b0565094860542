// The toy's state, and what the user can do to it. This module knows nothing about the terminal.

pub type App {}

pub fn App.new() -> App { App {} }
