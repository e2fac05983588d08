# Eleven Who Know Each Other

Manage a village soccer club where understanding between pairs of players matters more than talent.
