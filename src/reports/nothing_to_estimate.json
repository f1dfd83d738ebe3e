{"step_ns":1000000,"widest_shift_ns":5000000,"clock_uncertainty_ns":500000,"max_gap_ns":5000000,"open_ns":24000000,"outage_ns":16000000,"cautions":[],"consistency":{"a_leads":0,"b_leads":0,"unresolved":0},"sessions":[{"start":"2027-01-04T14:30:00Z","end":"2027-01-04T14:30:00.024Z","clock_uncertainty_ns":2000000,"outage_ns":16000000}],"outages":[{"feed":"b","start":"2027-01-04T14:30:00.004Z","end":"2027-01-04T14:30:00.02Z"}],"a":{"quotes":6,"out_of_order":0,"tally":{"outside_sessions":0,"in_halt":0,"bad_price":0,"crossed":0,"wide_spread":0,"superseded":0,"spike":0,"in_outage":3,"unchanged":1,"used":2}},"b":{"quotes":3,"out_of_order":0,"tally":{"outside_sessions":0,"in_halt":0,"bad_price":0,"crossed":0,"wide_spread":0,"superseded":0,"spike":0,"in_outage":0,"unchanged":0,"used":3}}}
