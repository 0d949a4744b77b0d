// All the helium on campus, and the account of what has come and gone. Only this module moves it.
import ./units { Amount, Hours, Litres }
import ./vessels { Flask, Gas, Vessel }

pub type Inventory {
  pub readonly magnets: List<Vessel>,
  pub readonly experiments: List<Vessel>,
  pub readonly flasks: List<Flask>,
  pub readonly opening: Litres,
  pub readonly pipes: Amount = 0,   // Gas on its way to the bag.
  pub readonly leaked: Amount = 0,  // Gas that never reached the bag.
}
  // Every litre is accounted for.
  claim @opening
    == @magnets.sum(vessel => vessel.level)
      + @experiments.sum(vessel => vessel.level)
      + @flasks.sum(flask => flask.level)
      + @pipes
      + @leaked

pub fn Inventory.new(
  take magnets: List<Vessel>,
  take experiments: List<Vessel>,
  take flasks: List<Flask>,
) -> Inventory {
  opening = liquid_in(magnets, experiments, flasks)
  Inventory { magnets, experiments, flasks, opening }
}

fn liquid_in(magnets: [Vessel], experiments: [Vessel], flasks: [Flask]) -> Litres {
  magnets.sum(vessel => vessel.level)
    + experiments.sum(vessel => vessel.level)
    + flasks.sum(flask => flask.level)
}

pub fn Inventory.liquid(self) -> Litres { liquid_in(@magnets, @experiments, @flasks) }

pub fn Inventory.boil(edit self, hours: Hours) {
  var gas = Gas {}
  vessels.boil_vessels(edit @magnets, hours, edit gas)
  vessels.boil_vessels(edit @experiments, hours, edit gas)
  vessels.boil_flasks(edit @flasks, hours, edit gas)
  @pipes += gas.piped
  @leaked += gas.leaked
}
