// The page's state. It's all in one saved value, so a reload or a second tab shows the same drill.
import storage
import ./drill/drill { Drill }

live saved = storage.slot("drill", Drill {})

pub live round = @saved.value.round
pub live source = @round.source()
