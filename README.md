# Trimix Top-Up Console

Plans the helium, oxygen and air that top up a partly full diving cylinder.
