// What's in the piano now.
import ../rules/examples

pub var current = examples.all[0]
pub live preparation = @current.preparation
