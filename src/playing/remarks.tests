// The remarks that several tests expect. They're spelled out here, and not taken from words.stet,
// so that a slip there is noticed.

pub const lost_day = "The day can't be won from here. Press b to go back to when it could."
pub const no_walk_home = "He can't walk home from here. He'd have to leap."
pub const offer_of_g = "Everyone has a balloon. Press g to take him home."
pub const quit_question = "Press q again to quit. Nothing is saved."
