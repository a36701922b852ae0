# Alder Reservoir, a made-up dam. Flows are in cubic metres a second, volumes in millions of cubic
# metres, and levels in metres.
reservoir {
  capacity = 120
  start_storage = 84
  volume_per_flow = 0.0864  # a cubic metre a second, for a day
}

# Two more columns of the file of inflows.
input tributary   # joins the river between the dam and the town
input farm_order

table level { 0: 200, 20: 212, 60: 224, 100: 231, 120: 233.5 }
table outlet_capacity { 200: 0, 212: 140, 233.5: 260 }

# The storage to aim for. It's low in winter, to leave room for floods.
curve guide { mar 1: 75, may 15: 105, sep 1: 105, nov 15: 75 }
curve fish_flow step { apr 10: 22, jun 16: 12 }

let pool = level(storage)
let town_flow = release + tributary

# A drought begins below 40, and doesn't end until the storage is back to 55.
let drought = storage < 40 or (drought[-1] and storage < 55)

before drought = false
before release = 14
before inflow = 18

rule outlets priority 1 {
  at most outlet_capacity(pool)
}

rule dam_safety priority 2 {
  when pool > 232
  at least inflow
}

rule town priority 3 {
  at most 150 - tributary
}

rule fish priority 4 {
  at least if drought then fish_flow / 2 else fish_flow
}

rule riverbanks priority 5 {
  ramp up 40
  ramp down 15
}

rule farms priority 6 {
  when during apr 1 to sep 30 and not drought
  at least farm_order
}

# Pass the recent inflow, and get back to the guide curve over five days.
prefer mean(inflow[-2..0]) + (storage - guide) / volume_per_flow / 5
