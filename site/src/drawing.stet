// What the player has made: one of the streets, and its ground as they've changed it.
import ./ground { Ground }
import ./street { Street }

pub data Drawing { street: Street, plan: Ground } where street.allows(plan)

pub fn Drawing.untouched(street: Street) -> Drawing {
  Drawing { street, plan: street.scene().plan() }
}

pub fn Drawing.is_untouched(self) -> Bool { @plan == @street.scene().plan() }
