// The sparks that are fading on the screen.
import ../rules/spark { Spark }
import ./sound

pub data ShownSpark { key id: Int, spark: Spark }

pub var shown: List<ShownSpark> = []
var next_id = 0

pub action show(spark: Spark) {
  overlap if running

  id = @next_id
  @next_id += 1
  @shown.push(ShownSpark { id, spark })
  match spark {
    :ripple(_, dye) => sound.bounce(dye)
    :closed(_) => sound.pop()
    :near_miss(_, _) => {}
  }

  await sleep(1200ms)
  @shown.retain(it => it.id != id)
}

pub fn clear() { @shown = [] }
