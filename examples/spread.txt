# The cheaper hazelnut spread
Ingredients:
  sugar
  palm oil
  hazelnuts
  skimmed milk powder
  cocoa powder
  lecithin

Nutrition per 100 g:
  energy: 2290 kJ to the nearest 10
  fat: 32 g
  saturates: 13.4 g
  sugars: 58 g
  protein: 4.3 g
  salt: 0.07 g
