// What the player has said of the next wave. Whatever is left out is left to chance.

pub data Description { name: Text? = none }
