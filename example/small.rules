reservoir { capacity = 100  start_storage = 60  volume_per_flow = 1 }

rule town priority 1 { at most 40 }
rule fish priority 2 { at least 10 }
prefer inflow
