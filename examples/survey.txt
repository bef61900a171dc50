rounding half-up

size men = 120
size women = 80

percent yes = 42%
percent no = 35%
percent unsure = 22%
yes + no + unsure = 100%      # only 99% as printed

percent men_yes = 45.0%
percent women_yes = 38.8%
yes = average(men_yes by men, women_yes by women)
