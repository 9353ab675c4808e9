Ingredients:
  sugar
  vegetable oils (
    palm oil
    rapeseed oil
  ) in varying proportions
  hazelnut paste: 20% (
    sugar
    hazelnuts: 40% of the compound
  )
  skimmed milk powder
  hazelnuts

Nutrition per 100 g:
  fat: 33 g
  saturates: 6.6 g
  sugars: 59 g
  protein: 4.8 g
