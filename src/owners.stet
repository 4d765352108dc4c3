// Whose each code is. One observer may have two, so a rule that counts observers has to ask here,
// and mustn't compare the codes in their reports.
import ./report { ObserverCode }

pub data Owners {
  first_codes: Map<ObserverCode, ObserverCode> = Map(),  // The keys are the second codes.
}

// The first code of whoever has this one. A code that isn't listed stands for itself.
pub fn Owners.owner(self, code: ObserverCode) -> read ObserverCode {
  @first_codes.get(code) else code
}

pub fn Owners.differ(self, one: ObserverCode, other: ObserverCode) -> Bool {
  @owner(one) != @owner(other)
}
