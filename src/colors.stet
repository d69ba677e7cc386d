pub const paper: Str = "#f6ecd9"
pub const ink: Str = "#46301f"
pub const faded_ink: Str = "#7d634a"
pub const wood: Str = "#b9834f"
pub const dark_wood: Str = "#7b5230"
pub const slate: Str = "#2c363e"
pub const grout: Str = "#1c2329"
pub const white_chalk: Str = "#f7f4ea"
pub const missing: Str = "#d8352a"
pub const missing_chalk: Str = "#ffa79e"
