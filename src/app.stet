// The state of the interface. This module knows nothing about the screen.
import ./child { Child }
import ./roster { team_size }

pub data App { children: [Child; team_size] }

pub fn App.new() -> App { App { children: roster.children() } }
