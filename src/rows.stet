// The rows that the server saves, and the indexes that find them.
import ../share/contest { Phase, Setup, Team }

pub data Battle { host_id: Text, setup: Setup, is_decided: Bool = false }

pub fn Battle.phase(self, now: Moment) -> Phase {
  // The rules and the mutations both call this, so only these claims would notice a slip in it.
  claim (result == :open) == (not @is_decided and now < @setup.closes_at)
  claim (result == :decided) == @is_decided

  if @is_decided { :decided } else if now < @setup.closes_at { :open } else { :closed }
}

pub data Player { team: Team }
