// Each line that can be under the title. They're spelled out, so that tests check the words too.
pub const empty = "The grate is empty. Lay some kindling, with logs over it."
pub const cold = "The wood is cold. Put a match to the kindling."
pub const no_kindling = "It's cold. Lay fresh kindling, and put a match to it."
pub const smothered = "It's smothered. Work the bellows, or open the damper."
pub const glowing = "The embers are glowing. They'd light new wood."
pub const dying = "The last embers are dying. New wood may need a match."
pub const gentle = "It's burning gently."
pub const blazing = "It's blazing."
pub const choked = "The grate is choked with ash. Shovel some out."
pub const banked = "The embers are banked. Uncover them to wake the fire."
pub const burned_down = "It has burned down to ash."
