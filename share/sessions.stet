// Neighbors may share a computer, so everyone is signed out after this long without using the app.
pub const idle_minutes = 30
pub const idle_limit = 1m * idle_minutes
