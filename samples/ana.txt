# Ana's subtractions
 62 -  44 =  18
503 - 127 = 476
741 - 356 = 385
800 - 253 = 647
602 -  38 = 664
915 - 472 = 453
