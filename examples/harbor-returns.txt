# Monday's post
consulting/holdings/16eabb9c chidi
consulting/dana/2067fdeb dana   # by courier
credit/bank/8e532b0b emile
