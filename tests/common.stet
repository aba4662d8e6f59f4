// What the tests here share with the timed programs in test/. Those are built, so they can't import
// a .tests file.

import jobcontrol { JobControl, Notice, Pid, WaitOptions }
import random { Rng }

// For a call whose notices don't matter.
pub fn ignore(_notice: Notice) {}

// For a call that mustn't signal anyone.
pub fn no_notices(notice: Notice) { panic("an unexpected notice: {notice}") }

pub const everything = WaitOptions { stops: true, continues: true }

// Forks a child into a group of its own, as a shell does for a command.
pub fn start_job(edit jobs: JobControl, shell: Pid) -> Pid {
  child = jobs.fork(shell)
  jobs.set_group(shell, child, child.own_group(), no_notices)
  child
}

pub fn pick<T: Copy>(edit rng: Rng, choices: [T]) -> T { choices[rng.below(choices.size)] }

pub fn random_options(edit rng: Rng) -> WaitOptions {
  WaitOptions { stops: rng.chance(0.5), continues: rng.chance(0.5) }
}
