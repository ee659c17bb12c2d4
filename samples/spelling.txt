garden
whistle
because
listen
morning
picture
kitchen
blanket
monkey
giraffe
thunder
balloon
journey
pumpkin
library
village
