depot,crews,min_rest
Ashford,4,720
Dover,2,720
Hastings,1,660
