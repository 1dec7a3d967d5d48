page;box;language;text
1;apples;de;Aepfel Gala, 1 kg, 3.95 statt 5.95
1;apples;fr;Pommes Gala, 1 kg, 3.95 au lieu de 5.95
1;apples;it;Mele Gala, 1 kg, 3.95 invece di 5.95
2;cheese;de;Gruyère mild, 100 g, 2.10
2;cheese;fr;Gruyère doux, 100 g, 2.10
2;cheese;it;Gruyère dolce, 100 g, 2.10
2;milk;de;Vollmilch, 1 l, 1.60
2;milk;fr;Lait entier, 1 l, 1.60
2;milk;it;Latte intero, 1 l, 1.60
