Ledger: 600 invoices, 1,598,522.83 in all
Left out, to test separately: 4 credit or zero rows, -2,216.88 in all
Rehearsal: 10,000 trials of each pattern, seed 2027

Error patterns
pattern      errors  where they're planted
few-large       1.6  some of the largest invoices are wholly false
scattered      28.9  invoices of any size are wholly false
cut-off        23.5  some of the last invoices are wholly false
padded        113.0  invoices of any size are false by a quarter or more
under-radar   150.8  some of the smallest invoices are wholly false
many-small    300.1  about half of all invoices are slightly false

Missed misstatements: a ledger overstated by 75,000.00 was accepted
plan        few-large  scattered  cut-off  padded  under-radar  many-small
quick           0.00%      9.62%    5.01%   0.00%       11.71%       0.00%
zero-error      0.00%      1.77%    0.01%   0.00%        3.30%       0.00%
lenient         0.00%      1.96%    0.05%   0.00%        6.78%       0.00%
balanced        0.00%      0.51%    0.02%   0.00%        2.89%       0.00%
thorough        0.00%      0.06%    0.00%   0.00%        0.58%       0.00%

False alarms: a ledger overstated by only 7,500.00 was rejected
plan        few-large  scattered  cut-off  padded  under-radar  many-small
quick         100.00%     24.05%   25.51%  61.08%       17.59%     100.00%
zero-error    100.00%     38.22%   41.27%  81.15%       25.99%     100.00%
lenient         0.00%      4.08%    0.00%   3.73%        6.62%       0.00%
balanced        0.00%      5.54%    2.16%   6.74%        8.83%       0.00%
thorough        0.00%      0.20%    0.00%   0.00%        1.22%       0.00%

Workload in invoices, and standing against a miss-rate limit of 5%, and 20% for false alarms
plan         interval  accept up to  average  most  standing
quick       40,000.00          0.00     38.3    39  misses too often
zero-error  25,000.00          0.00     59.1    60  too many false alarms
lenient     18,000.00     18,000.00     78.7    81  misses too often
balanced    15,000.00     15,000.00     91.9    95  meets the limit
thorough     8,000.00     24,000.00    148.4   153  meets the limit

Recommended: balanced, with at worst 2.89% misses and 8.83% false alarms

Sample: 94 invoices worth 874,063.59, at 7,886.25 in the running total and then every 15,000.00

Findings: 3 overstated, 1 understated, 90 right
invoice     amount   audited    error  projected
INV-1019   8884.24   8484.24   400.00     675.36
INV-1076   5609.13   5690.13   -81.00       0.00
INV-1089  50995.25  49745.25  1250.00    1250.00
INV-1104   1629.67   1466.70   162.97    1500.03

Overstated by 1,812.97, which projects to 3,425.39
Understated by 81.00, which isn't offset
Accepted: 3,425.39 is within the 15,000.00 that balanced accepts
