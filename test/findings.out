MV Example: 4 matches and 1 undecided, of 8 conditions
Weights are in tonnes and lengths in metres. Trim is positive by the stern.

MATCHES
name                  displacement  draft  draft_fwd  draft_aft   trim  gm_solid  gm_corrected
Ballast arrival           3119.850  2.908      2.382      3.457  1.075     3.500         3.329
  passed: gm_corrected 3.329 >= 0.35, trim 1.075 >= 0, trim 1.075 <= 1.5
  slack:  Aft peak at 60% (max 317.75 t·m), Fuel oil at 10% (max 180.5 t·m), Fresh water at 10% (max 35 t·m)
Grain departure           6737.060  5.811      5.704      5.911  0.207     0.983         0.956
  passed: gm_corrected 0.956 >= 0.35, trim 0.207 >= 0, trim 0.207 <= 1.5
  slack:  Fuel oil at 98% (max 180.5 t·m)
Containers departure      6409.560  5.565      5.221      5.890  0.669     0.757         0.728
  passed: gm_corrected 0.728 >= 0.35, trim 0.669 >= 0, trim 0.669 <= 1.5
  slack:  Fuel oil at 98% (max 180.5 t·m)
Steel coils               6537.060  5.662      5.358      5.948  0.590     3.041         3.013
  passed: gm_corrected 3.013 >= 0.35, trim 0.590 >= 0, trim 0.590 <= 1.5
  slack:  Fuel oil at 98% (max 180.5 t·m)

UNDECIDED
name           displacement  draft  draft_fwd  draft_aft   trim  gm_solid  gm_corrected
Project cargo      4223.560  3.839      3.172      4.519  1.347         ?             ?
  lacks:  gm_corrected
  gap:    "Transformers" has no vcg
  slack:  Fuel oil at 98% (max 180.5 t·m)
