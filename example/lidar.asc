ncols 25
nrows 25
xllcorner 414168
yllcorner 5631332
cellsize 4
427.8 427.6 427.4 427.2 427.0 426.8 426.6 426.5 426.3 426.1 425.9 425.8 425.6 425.5 425.3 425.2 425.0 424.9 424.7 424.6 424.5 424.3 424.2 424.1 424.0
427.6 427.4 427.2 427.0 426.8 426.6 426.4 426.3 426.1 425.9 425.8 425.6 425.4 425.3 425.1 425.0 424.8 424.7 424.6 424.4 424.3 424.2 424.1 423.9 423.8
427.4 427.2 427.0 426.8 426.6 426.4 426.2 426.1 425.9 425.7 425.6 425.4 425.3 425.1 425.0 424.8 424.7 424.5 424.4 424.3 424.1 424.0 423.9 423.8 423.7
427.2 427.0 426.8 426.6 426.4 426.2 426.0 425.9 425.7 425.5 425.4 425.2 425.1 424.9 424.8 424.6 424.5 424.4 424.2 424.1 424.0 423.9 423.8 423.6 423.5
426.9 426.8 426.6 426.4 426.2 426.0 425.8 425.7 425.5 425.3 425.2 425.0 424.9 424.7 424.6 424.5 424.3 424.2 424.1 423.9 423.8 423.7 423.6 423.5 423.4
426.7 426.5 426.3 426.2 426.0 425.8 425.6 425.5 425.3 425.1 425.0 424.8 424.7 424.6 424.4 424.3 424.2 424.0 423.9 423.8 423.7 423.6 423.4 423.3 423.2
426.5 426.3 426.1 426.0 425.8 425.6 425.4 425.3 425.1 425.0 424.8 424.7 424.5 424.4 424.2 424.1 424.0 423.9 423.7 423.6 423.5 423.4 423.3 423.2 423.1
426.3 426.1 425.9 425.7 425.6 425.4 425.2 425.1 424.9 424.8 424.6 424.5 424.3 424.2 424.1 423.9 423.8 423.7 423.6 423.5 423.3 423.2 423.1 423.0 422.9
430.1 429.9 429.7 429.5 429.4 429.2 429.0 428.9 428.7 428.6 428.4 428.3 428.1 428.0 427.9 427.8 427.6 427.5 427.4 427.3 427.2 427.1 427.0 426.9 426.8
429.8 429.7 429.5 429.3 429.1 429.0 428.8 428.7 428.5 428.4 428.2 428.1 428.0 427.8 427.7 427.6 427.5 427.3 427.2 427.1 427.0 426.9 426.8 426.7 426.6
429.6 429.4 429.3 429.1 428.9 428.8 428.6 428.5 428.3 428.2 428.0 427.9 427.8 427.6 427.5 427.4 427.3 427.2 427.1 427.0 426.9 426.8 426.7 426.6 426.5
429.4 429.2 429.1 428.9 428.7 428.6 428.4 428.3 428.1 428.0 427.8 427.7 427.6 427.5 427.3 427.2 427.1 427.0 426.9 426.8 426.7 426.6 426.5 426.4 426.3
429.2 429.0 428.8 428.7 428.5 428.4 428.2 428.1 427.9 427.8 427.7 427.5 427.4 427.3 427.2 427.0 426.9 426.8 426.7 426.6 426.5 426.4 426.4 426.3 426.2
429.0 428.8 428.6 428.5 428.3 428.2 428.0 427.9 427.7 427.6 427.5 427.3 427.2 427.1 427.0 426.9 426.8 426.7 426.6 426.5 426.4 426.3 426.2 426.1 426.0
428.7 428.6 428.4 428.3 428.1 428.0 427.8 427.7 427.5 427.4 427.3 427.2 427.0 426.9 426.8 426.7 426.6 426.5 426.4 426.3 426.2 426.1 426.0 426.0 425.9
428.5 428.4 428.2 428.0 427.9 427.8 427.6 427.5 427.3 427.2 427.1 427.0 426.8 426.7 426.6 426.5 426.4 426.3 426.2 426.1 426.0 426.0 425.9 425.8 425.7
428.3 428.1 428.0 427.8 427.7 427.5 427.4 427.3 427.1 427.0 426.9 426.8 426.7 426.6 426.4 426.3 426.2 426.1 426.1 426.0 425.9 425.8 425.7 425.7 425.6
428.1 427.9 427.8 427.6 427.5 427.3 427.2 427.1 426.9 426.8 426.7 426.6 426.5 426.4 426.3 426.2 426.1 426.0 425.9 425.8 425.7 425.7 425.6 425.5 425.4
423.9 423.7 423.6 423.4 423.3 423.1 423.0 422.9 422.8 422.6 422.5 422.4 422.3 422.2 422.1 422.0 421.9 421.8 421.7 421.6 421.6 421.5 421.4 421.4 421.3
423.7 423.5 423.4 423.2 423.1 422.9 422.8 422.7 422.6 422.4 422.3 422.2 422.1 422.0 421.9 421.8 421.7 421.6 421.6 421.5 421.4 421.3 421.3 421.2 421.1
423.4 423.3 423.1 423.0 422.9 422.7 422.6 422.5 422.4 422.2 422.1 422.0 421.9 421.8 421.7 421.6 421.6 421.5 421.4 421.3 421.2 421.2 421.1 421.1 421.0
423.2 423.1 422.9 422.8 422.7 422.5 422.4 422.3 422.2 422.1 421.9 421.8 421.7 421.6 421.6 421.5 421.4 421.3 421.2 421.2 421.1 421.0 421.0 420.9 420.8
423.0 422.9 422.7 422.6 422.5 422.3 422.2 422.1 422.0 421.9 421.8 421.7 421.6 421.5 421.4 421.3 421.2 421.1 421.1 421.0 420.9 420.9 420.8 420.8 420.7
422.8 422.6 422.5 422.4 422.2 422.1 422.0 421.9 421.8 421.7 421.6 421.5 421.4 421.3 421.2 421.1 421.0 421.0 420.9 420.8 420.8 420.7 420.7 420.6 420.6
422.6 422.4 422.3 422.2 422.0 421.9 421.8 421.7 421.6 421.5 421.4 421.3 421.2 421.1 421.0 421.0 420.9 420.8 420.7 420.7 420.6 420.6 420.5 420.5 420.4
