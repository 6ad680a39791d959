MV Example: 8 conditions
Weights are in tonnes and lengths in metres. Trim is positive by the stern.

name                          displacement  draft  draft_fwd  draft_aft    trim  gm_solid  gm_corrected
Ballast departure                 3323.560  3.084      2.213      3.990   1.777     3.312         3.257
  slack:  Fuel oil at 98% (max 180.5 t·m)
Ballast arrival                   3119.850  2.908      2.382      3.457   1.075     3.500         3.329
  slack:  Aft peak at 60% (max 317.75 t·m), Fuel oil at 10% (max 180.5 t·m), Fresh water at 10% (max 35 t·m)
Grain departure                   6737.060  5.811      5.704      5.911   0.207     0.983         0.956
  slack:  Fuel oil at 98% (max 180.5 t·m)
Grain arrival                     6465.700  5.608      5.912      5.322  -0.590     0.902         0.868
  slack:  Fuel oil at 10% (max 180.5 t·m), Fresh water at 10% (max 35 t·m)
Containers departure              6409.560  5.565      5.221      5.890   0.669     0.757         0.728
  slack:  Fuel oil at 98% (max 180.5 t·m)
Containers, ballast exchange      5855.150  5.142      5.200      5.087  -0.113     0.395        -0.001
  slack:  DB 2 at 15% (max 2101.25 t·m), Fuel oil at 55% (max 180.5 t·m), Fresh water at 50% (max 35 t·m)
Steel coils                       6537.060  5.662      5.358      5.948   0.590     3.041         3.013
  slack:  Fuel oil at 98% (max 180.5 t·m)
Project cargo                     4223.560  3.839      3.172      4.519   1.347         ?             ?
  gap:    "Transformers" has no vcg
  slack:  Fuel oil at 98% (max 180.5 t·m)
