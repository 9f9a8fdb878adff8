// The editor's state. This module knows nothing about the screen.
import ./places { PlaceList }

pub type App { pub readonly list: Frozen<PlaceList> }

pub fn App.new(take list: PlaceList) -> App { App { list: Frozen.of(list) } }
