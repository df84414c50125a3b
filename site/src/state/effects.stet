// The sparks that are fading on the screen.
import ../rules/sparks { Spark }
import ./sound

pub data Effect { key id: Int, spark: Spark }

pub var effects: List<Effect> = []
var next_id = 0

pub action show(spark: Spark) {
  overlap if running

  id = @next_id
  @next_id += 1
  @effects.push(Effect { id, spark })
  match spark {
    :ripple(_, dye) => sound.bounce(dye)
    :closed(_) => sound.pop()
    :near_miss(_, _) => {}
  }

  await sleep(1200ms)
  @effects.retain(effect => effect.id != id)
}

pub fn clear() { @effects = [] }
