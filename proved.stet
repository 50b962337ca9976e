// Gathers the proofs in proofs/ that span several calls. Nothing here runs. This file stays at the
// top, since Stet proves it together with the modules in its own folder and below.
part proofs/laws, proofs/truth, proofs/condition_laws, proofs/pruning, proofs/ratios

import big { Nat }
import ./dice { Dice, are_weights }
import ./distribution {
  Bounds, ImpossibleCondition, Odds, are_apart, covers_leads, groups_are_understated,
  is_furthest_apart, lead, others_have_the_rest, weights_split,
}
import ./fraction { Fraction, ratios_compare }
import ./odds { Budget, Exploration }
import ./probe { Roll }
import ./product { Product }
import ./proofs/account {
  Finished, are_distinct, are_whole, combinations, share, share_is, share_of, share_of_all,
  shares_scale, ways,
}
import ./recorded_die { Die }
