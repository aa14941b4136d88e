# Ann and Bob are on opposite sides of an access point, too far apart to hear each other.
radio ap    0 0
radio ann -30 0
radio bob  30 0
link ann ap rate 12 sizes 60,1500
link bob ap rate 12 sizes 60,1500

# Cat and Dan are behind a thick wall. They hear each other, and take turns for no reason: each is
# so near its own receiver that both could send at once.
wall -100 40 100 40 30
radio tv   -20 60
radio cat  -15 60
radio dan   15 60
radio disk  20 60
link cat tv
link dan disk
