Ledger: 990,006 invoices, 867,660,584.63 in all
Left out, to test separately: 9,994 credit or zero rows, -9,161,536.97 in all
Rehearsal: 10,000 trials of each pattern, seed 1

Error patterns
pattern         errors  where they're planted
few-large         21.2  some of the largest invoices are wholly false
scattered      9,899.8  invoices of any size are wholly false
cut-off        9,991.6  some of the last invoices are wholly false
padded        39,599.0  invoices of any size are false by a quarter or more
under-radar  130,836.9  some of the smallest invoices are wholly false
many-small   494,858.0  about half of all invoices are slightly false

Missed misstatements: a ledger overstated by 8,676,605.85 was accepted
plan   few-large  scattered  cut-off  padded  under-radar  many-small
p200      12.56%     13.66%    6.27%   0.06%       13.51%       0.00%
p300       3.56%      4.95%    1.54%   0.00%        4.64%       0.00%
p450       2.23%      6.07%    2.13%   0.00%        6.23%       0.00%
p600       1.11%      1.70%    0.24%   0.00%        1.52%       0.00%
p800       0.17%      1.06%    0.15%   0.00%        1.28%       0.00%
p1100      0.09%      1.33%    0.23%   0.00%        1.56%       0.00%
p1500      0.00%      0.69%    0.13%   0.00%        0.87%       0.00%
p2000      0.00%      0.14%    0.00%   0.00%        0.21%       0.00%

False alarms: a ledger overstated by only 867,660.58 was rejected
plan   few-large  scattered  cut-off  padded  under-radar  many-small
p200      33.43%     18.59%   19.53%  54.46%       17.92%     100.00%
p300      44.33%     26.72%   30.01%  70.62%       25.85%     100.00%
p450       0.00%      7.54%    0.00%  10.47%        7.31%       0.00%
p600      23.36%     12.13%    4.85%  22.46%       12.32%       0.00%
p800       0.00%      4.87%    0.00%   1.61%        4.54%       0.00%
p1100      0.00%      0.46%    0.00%   0.00%        0.57%       0.00%
p1500      0.00%      0.07%    0.00%   0.00%        0.08%       0.00%
p2000      0.00%      0.02%    0.00%   0.00%        0.04%       0.00%

Workload in invoices, and standing against a miss-rate limit of 5%
plan       interval  accept up to  average   most  standing
p200   4,340,000.00          0.00    199.9    200  misses too often
p300   2,890,000.00          0.00    300.2    301  too close to call
p450   1,930,000.00  1,930,000.00    449.6    450  misses too often
p600   1,450,000.00  1,450,000.00    598.4    599  meets the limit
p800   1,080,000.00  2,160,000.00    803.4    804  meets the limit
p1100    790,000.00  3,160,000.00  1,097.9  1,099  meets the limit
p1500    580,000.00  3,480,000.00  1,494.1  1,496  meets the limit
p2000    434,000.00  3,472,000.00  1,994.2  1,997  meets the limit

Recommended: p600, with at worst 1.70% misses and 23.36% false alarms

Sample: 598 invoices worth 14,574,337.98, at 1,019,236.66 in the running total and then every 1,450,000.00
