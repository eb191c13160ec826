// Comparing versions takes time in proportion to the ingredients and to the square of the cooks.
pub const max_ingredients = 30
pub const max_relatives = 100
