// Which screen is showing.

pub type App {}

pub fn App.new() -> App { App {} }
