// The painting that's being worked on.
import ./rules/scenes

pub var painting = scenes.the_pass()
