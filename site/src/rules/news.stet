// Something that has just happened to the bird, for the page to act on.
import ./choice { Refusal }

pub type News = rested | woken | refused(Refusal)
