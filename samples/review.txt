brother
chicken
family
friend
jacket
pencil
puzzle
quickly
rabbit
school
sandwich
special
summer
teacher
toffee
window
winter
yellow
