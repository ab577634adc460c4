// Something that's wrong with a scene, in words for the animator.
pub data Mistake { message: Text }

pub fn Mistake.new(take message: Text) -> Mistake { Mistake { message } }
