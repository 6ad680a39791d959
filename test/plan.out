MV Example: 1 match and 1 undecided, of 8 conditions
Weights are in tonnes and lengths in metres. Trim is positive by the stern.

PLAN
name       displacement  draft  draft_fwd  draft_aft   trim  gm_solid  gm_corrected
Voyage 12      6517.850  5.647      5.606      5.686  0.080     0.707         0.673
  failed: gm_corrected 0.673 < 0.7
  slack:  Fuel oil at 55% (max 180.5 t·m), Fresh water at 50% (max 35 t·m)

MATCHES
name                  displacement  draft  draft_fwd  draft_aft   trim  gm_solid  gm_corrected  distance  tonnes_apart
Containers departure      6409.560  5.565      5.221      5.890  0.669     0.757         0.728     0.644       391.710
  passed: gm_corrected 0.728 >= 0.7, tonnes_apart 391.710 < 1000
  slack:  Fuel oil at 98% (max 180.5 t·m)
  plan:   draft_fwd +0.385, draft_aft -0.204, gm_corrected -0.055
  change: cargo items +250 t, other items -5.5 t, Fuel oil 98% to 55% (-106.21 t), Fresh water 100% to 50% (-30 t)

UNDECIDED
name           displacement  draft  draft_fwd  draft_aft   trim  gm_solid  gm_corrected  distance  tonnes_apart
Project cargo      4223.560  3.839      3.172      4.519  1.347         ?             ?         ?      2905.710
  lacks:  gm_corrected
  gap:    "Transformers" has no vcg
  slack:  Fuel oil at 98% (max 180.5 t·m)
  plan:   draft_fwd +2.434, draft_aft +1.167, gm_corrected ?
  change: cargo items +2600 t, other items -5.5 t, Fore peak 100% to 0% (-164 t), Fuel oil 98% to 55% (-106.21 t), Fresh water 100% to 50% (-30 t)
