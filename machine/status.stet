// Whether a core is running, and if not, why it stopped.

import bytes { Bytes }

pub type Status = running | halted | faulted(Fault)

Status is Bytes

// `instruction` is an index into the program. That instruction had no effect.
pub data Fault is Bytes { instruction: u64, cause: Cause }

pub data CoreFault { core: Size, fault: Fault }

// The cases with a number hold the address.
pub type Cause = outside_program | outside_memory(u64) | misaligned(u64) | division_by_zero

Fault is Shown {
  fn text(self) -> Text {
    problem = match @cause {
      :outside_program => "is outside the program"
      :outside_memory(address) => "reaches outside memory at address {address}"
      :misaligned(address) => "uses the misaligned address {address}"
      :division_by_zero => "divides by zero"
    }

    "instruction {@instruction} {problem}"
  }
}

CoreFault is Shown {
  fn text(self) -> Text { "core {@core}: {@fault}" }
}
