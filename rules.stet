// The rules as their author writes them. editions.stet gives these types to callers.
import time { Date }

// One thing that has had several editions, such as a price or a safety standard.
pub data Provision {
  name: Text,
  // The event whose date selects a case's edition. Only its first occurrence does.
  trigger: Text,
  // These may be in any order.
  editions: List<Edition>,
}

// An edition is in force from its effective date until the next edition's, when it's replaced.
pub data Edition { name: Text, effective: Date }
