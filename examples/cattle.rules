# Sudden illness in range cattle. These rules show the language, and aren't veterinary advice.

may assume: lead in reach, high-sulfate water, water ran out, algae bloom
may assume: nitrate in forage, lush spring grass, drought-stressed forage, pinkeye

# Nervous signs
lead in reach -> brain damage, bellowing
sometimes: lead in reach -> sudden deaths
high-sulfate water -> scours
high-sulfate water and hot weather -> brain damage, rotten-egg breath
water ran out -> sunken eyes
water ran out and hot weather -> brain damage
brain damage -> blindness, staggering
lush spring grass -> low magnesium
low magnesium -> staggering, twitching, sudden deaths

# Other poisons
algae bloom -> green scum, staggering, sudden deaths
drought-stressed forage and sorghum pasture -> nitrate in forage
nitrate in forage -> brown gums, labored breathing, staggering, sudden deaths

# Eyes
pinkeye -> blindness, weeping eyes

never together: algae bloom, well water only
at most one of: lush spring grass, drought-stressed forage, hard frost

hidden: brain damage, low magnesium
ask sudden deaths: Have you found any dead that looked well the day before?
ask green scum: Is there a scum like green paint on the pond?
ask lead in reach: Can they get at old batteries, paint or a burn pile?
ask sorghum pasture: Are they grazing sorghum or sudan grass?

circumstances: hot weather, sorghum pasture, well water only, hard frost
