// The picture's colors, apart from those of the packs.

pub const asphalt = "#14181f"
pub const chalk = "#f3efe4"
pub const dust = "#98a2b3"
pub const amber = "#ffb454"
pub const missing_tint = "#c9d1de"
pub const out_tint = "#f0776c"
