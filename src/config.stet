// The operator's list of signs.
import json { Json }
import settings
import time
import ./feed
import ./layouts { FillTo, Layout }

pub data Config is Json { signs: List<SignConfig> }
  where not signs.is_empty(), "there has to be at least one sign",
    has_distinct_names(signs), "two signs have the same name"

pub data SignConfig {
  name: SignName,
  // A shell line that runs the sign's driver.
  command: CommandLine,
  // How long the driver may take to start, or to acknowledge one message.
  timeout_seconds: time.Seconds = 30s,
  // The lifts that the sign shows, if it doesn't show them all.
  lifts: LiftList? = none,
  // How many lifts a message is filled up to.
  fill_to: FillTo = 1,
  // How long the sign goes between repaints. This isn't an optional, which would accept null.
  repaint_seconds: time.Seconds = forever,
}
  where timeout_seconds > 0s, "timeout_seconds has to be above 0",
    repaint_seconds > 0s, "repaint_seconds has to be above 0"

type SignName = Text where feed.is_name(it), "has to be one word"
type CommandLine = Text where not it.is_blank(), "can't be blank"
type LiftName = Text where feed.can_name(it), "has a name that the feed could never give"

type LiftList = List<LiftName>
  where not it.is_empty(), "can't be empty", Set.of(it).size == it.size, "names a lift twice"

pub fn SignConfig.layout(self) -> Layout {
  Layout {
    lifts: @lifts.map(names => Set.of(names.map(name => Text(name)))),
    fill_to: @fill_to,
    repaint_after: if @repaint_seconds == forever { none } else { @repaint_seconds },
  }
}

fn has_distinct_names(signs: [SignConfig]) -> Bool {
  Set.of(signs.map(sign => sign.name)).size == signs.size
}

pub fn load(file: Path) -> Config { settings.json_file<Config>(file) }
