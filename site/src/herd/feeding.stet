// What a deer eats and spends on each of its turns, and the dirt and the breath that it leaves.
import ../air { Air }
import ../body
import ../deer { Activity, Deer }
import ../energy { Ledger }
import ../ground { Ground }

const energy_per_forage: F32 = 720

// The energy that a deer spends on each thought, besides what it spends on moving. These amounts
// are what makes a summer with snow better for the herd than one without.
table upkeep(activity: Activity) -> F32 {
  :cooling              => 10
  :foraging or :fleeing => 24
  :huddling             => 60
}

// A deer can't eat on the run, and gets little when it's hemmed in or has its mind on flies.
pub fn live(deer: Deer, id: Int, edit ledger: Ledger, edit ground: Ground, edit air: Air) {
  attention: F32 = if deer.is_too_fast_to_eat() {
    0
  } else if deer.activity == :foraging {
    1
  } else {
    0.25
  }

  appetite = min(F32(ledger.deer[id].hunger()) / 500, 1)
  muzzle = deer.at + deer.facing * deer.kind.size
  forage = ground.crop(muzzle, 0.11 * attention * appetite / (1 + deer.crowd * 0.4))
  food = (forage * energy_per_forage).to_int_clamped(0, body.full)
  effort = (upkeep(deer.activity) + deer.speed() * 2.5).to_int_clamped(0, body.full)
  _ = ledger.nourish(id, food, effort)
  ground.soil(deer.at)
  air.breathe(muzzle, 0.5 + deer.speed() * 0.06)
}
