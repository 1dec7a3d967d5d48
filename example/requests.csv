box;language;old;new
apples;de;Aepfel;Äpfel
apples;de;4.95;3.95
milk;fr;entiere;entier
