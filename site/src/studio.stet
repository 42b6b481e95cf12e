// The page's state, and everything that can be done to it.
import ./craft/loom { Loom }
import ./craft/patterns { Pattern }
import ./craft/thread { Thread }
import ./workshop/weaver { Weaver }

pub var at_loom = Weaver(Loom(Thread.unwind(Pattern.stars.picture(0).dyed())))

pub fn step(seconds: F32) { @at_loom.step(seconds) }
