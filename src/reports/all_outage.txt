A is a.csv, and B is b.csv.

Outages of over 2ms: 6 in A and 6 in B, taking 25ms of 25ms of open time.

Longest outages           feed  length
2027-01-04T14:30:00.004Z     B     6ms
2027-01-04T14:30:00.008Z     A     6ms
2027-01-04T14:30:00Z         A     4ms
2027-01-04T14:30:00Z         B     4ms
2027-01-04T14:30:00.004Z     A     4ms
2027-01-04T14:30:00.013Z     B     4ms
2027-01-04T14:30:00.014Z     A     4ms
2027-01-04T14:30:00.017Z     B     4ms
2027-01-04T14:30:00.021Z     A     4ms
2027-01-04T14:30:00.021Z     B     4ms

Quotes              A  B
read                6  6
  outside sessions  0  0
  in a halt         0  0
  bad price         0  0
  crossed           0  0
  wide spread       0  0
  superseded        0  0
  spike             0  0
  in an outage      3  3
  unchanged         0  0
  used              3  3
out of order        0  0
