ncols 90
nrows 90
xllcorner 412000
yllcorner 5630000
cellsize 40
595.5 593.3 591.1 588.8 586.5 584.0 581.3 578.6 575.7 572.6 569.3 565.9 562.4 558.7 554.8 550.9 546.8 542.7 538.6 534.4 530.2 526.1 522.0 518.0 514.2 510.5 506.9 503.6 500.4 497.4 494.7 492.2 489.9 487.8 485.9 484.2 482.7 481.3 480.1 479.0 478.0 477.0 476.1 475.2 474.2 473.3 472.2 471.1 469.9 468.5 467.1 465.5 463.8 462.0 460.0 458.0 455.8 453.6 451.4 449.1 446.8 444.5 442.3 440.1 438.1 436.1 434.3 432.7 431.2 430.0 428.9 428.0 427.4 426.9 426.7 426.6 426.7 426.9 427.3 427.8 428.3 428.9 429.6 430.2 430.8 431.4 431.9 432.3 432.6 432.7
614.5 612.3 610.0 607.6 605.1 602.5 599.8 596.9 593.9 590.8 587.5 584.1 580.6 576.9 573.1 569.2 565.3 561.2 557.1 553.1 549.0 544.9 540.9 536.9 533.1 529.3 525.7 522.2 518.9 515.7 512.7 509.9 507.3 504.9 502.6 500.4 498.5 496.6 494.9 493.2 491.7 490.2 488.7 487.2 485.8 484.3 482.8 481.2 479.6 477.9 476.1 474.2 472.2 470.2 468.0 465.9 463.6 461.3 459.0 456.7 454.4 452.1 449.8 447.7 445.6 443.6 441.8 440.1 438.5 437.1 435.9 434.8 433.9 433.2 432.7 432.3 432.0 431.9 431.9 432.0 432.2 432.4 432.6 432.9 433.2 433.4 433.5 433.6 433.7 433.6
632.3 630.0 627.7 625.3 622.8 620.2 617.5 614.7 611.7 608.7 605.5 602.1 598.7 595.2 591.6 587.9 584.1 580.2 576.3 572.4 568.5 564.6 560.7 556.9 553.1 549.4 545.8 542.2 538.8 535.5 532.4 529.3 526.4 523.6 521.0 518.4 516.0 513.6 511.4 509.2 507.1 505.1 503.1 501.1 499.1 497.1 495.1 493.1 491.0 488.9 486.8 484.6 482.3 480.1 477.8 475.4 473.0 470.7 468.3 465.9 463.6 461.2 459.0 456.8 454.7 452.7 450.7 448.9 447.3 445.7 444.3 443.0 441.9 440.9 440.0 439.3 438.7 438.1 437.7 437.4 437.1 436.9 436.7 436.5 436.3 436.2 436.0 435.7 435.5 435.1
648.1 645.9 643.7 641.4 639.0 636.5 633.9 631.2 628.4 625.5 622.5 619.4 616.2 613.0 609.6 606.2 602.7 599.2 595.6 592.0 588.3 584.7 581.0 577.4 573.8 570.2 566.7 563.2 559.8 556.4 553.2 550.0 546.8 543.8 540.8 537.9 535.0 532.2 529.5 526.8 524.2 521.6 519.1 516.6 514.1 511.6 509.1 506.6 504.2 501.7 499.2 496.7 494.2 491.7 489.2 486.7 484.2 481.8 479.3 476.9 474.5 472.2 469.9 467.7 465.5 463.4 461.4 459.5 457.7 456.0 454.3 452.8 451.4 450.1 448.9 447.7 446.7 445.7 444.8 444.0 443.2 442.5 441.9 441.2 440.6 440.0 439.4 438.8 438.2 437.5
661.2 659.3 657.3 655.2 653.0 650.7 648.3 645.9 643.4 640.7 638.1 635.3 632.5 629.6 626.6 623.6 620.5 617.4 614.2 611.0 607.8 604.5 601.2 597.9 594.6 591.3 587.9 584.6 581.3 578.0 574.6 571.3 568.1 564.8 561.6 558.3 555.2 552.0 548.9 545.7 542.7 539.6 536.6 533.6 530.6 527.6 524.7 521.8 519.0 516.1 513.3 510.6 507.8 505.1 502.5 499.8 497.2 494.7 492.2 489.7 487.3 484.9 482.6 480.3 478.1 476.0 473.9 471.8 469.9 467.9 466.1 464.3 462.6 460.9 459.3 457.7 456.3 454.8 453.4 452.1 450.8 449.6 448.4 447.2 446.1 445.1 444.0 443.0 442.0 441.1
671.1 669.5 667.8 666.0 664.1 662.1 660.1 658.0 655.8 653.6 651.4 649.1 646.7 644.3 641.8 639.3 636.8 634.2 631.6 628.9 626.2 623.5 620.6 617.8 614.8 611.9 608.8 605.8 602.6 599.4 596.2 592.9 589.6 586.2 582.8 579.4 576.0 572.5 569.0 565.5 562.1 558.6 555.1 551.7 548.3 545.0 541.7 538.4 535.2 532.1 529.0 526.0 523.1 520.2 517.4 514.6 512.0 509.4 506.8 504.3 501.9 499.5 497.1 494.8 492.6 490.4 488.2 486.0 483.9 481.7 479.6 477.6 475.5 473.5 471.5 469.5 467.5 465.6 463.7 461.8 460.0 458.2 456.5 454.8 453.1 451.6 450.0 448.6 447.2 445.9
677.4 676.1 674.8 673.3 671.8 670.3 668.6 667.0 665.3 663.6 661.8 660.1 658.3 656.5 654.7 652.8 650.9 649.0 647.0 645.0 642.9 640.7 638.5 636.2 633.8 631.3 628.7 626.0 623.1 620.2 617.2 614.0 610.7 607.4 603.9 600.4 596.8 593.1 589.4 585.7 581.9 578.1 574.4 570.6 566.9 563.2 559.6 556.1 552.6 549.3 546.0 542.8 539.7 536.7 533.8 531.0 528.3 525.6 523.1 520.6 518.1 515.8 513.4 511.1 508.8 506.5 504.2 502.0 499.7 497.3 495.0 492.7 490.3 487.9 485.4 483.0 480.6 478.1 475.7 473.3 470.9 468.5 466.2 464.0 461.8 459.7 457.7 455.8 454.0 452.3
679.6 678.8 677.8 676.8 675.8 674.7 673.6 672.4 671.3 670.1 669.0 667.9 666.7 665.6 664.5 663.3 662.2 661.0 659.8 658.5 657.2 655.7 654.2 652.5 650.7 648.8 646.7 644.5 642.1 639.5 636.8 633.9 630.8 627.6 624.2 620.7 617.1 613.3 609.5 605.6 601.7 597.7 593.7 589.7 585.8 581.9 578.1 574.4 570.7 567.2 563.8 560.5 557.3 554.3 551.3 548.5 545.8 543.2 540.7 538.3 535.9 533.5 531.2 528.9 526.6 524.3 522.0 519.6 517.1 514.7 512.1 509.5 506.8 504.0 501.2 498.3 495.4 492.5 489.5 486.5 483.6 480.6 477.8 475.0 472.2 469.6 467.1 464.7 462.4 460.3
677.8 677.4 676.9 676.3 675.7 675.2 674.6 674.0 673.4 672.9 672.4 671.9 671.5 671.2 670.8 670.5 670.1 669.8 669.4 668.9 668.4 667.7 667.0 666.0 665.0 663.7 662.3 660.6 658.8 656.7 654.4 651.8 649.1 646.1 642.9 639.5 636.0 632.3 628.5 624.6 620.6 616.5 612.5 608.4 604.4 600.4 596.5 592.6 588.9 585.4 581.9 578.6 575.5 572.5 569.6 566.8 564.2 561.7 559.3 557.0 554.7 552.5 550.3 548.0 545.8 543.5 541.1 538.6 536.1 533.5 530.7 527.9 524.9 521.8 518.6 515.3 512.0 508.5 505.1 501.6 498.1 494.6 491.2 487.8 484.5 481.4 478.3 475.5 472.8 470.3
671.9 672.0 671.9 671.8 671.7 671.6 671.5 671.5 671.6 671.7 671.9 672.1 672.5 672.9 673.3 673.8 674.3 674.8 675.3 675.7 676.0 676.2 676.3 676.2 675.9 675.5 674.7 673.7 672.5 671.0 669.2 667.1 664.8 662.2 659.3 656.2 652.9 649.4 645.7 641.9 638.0 634.0 630.0 625.9 621.9 618.0 614.1 610.3 606.7 603.2 599.8 596.6 593.6 590.7 588.0 585.4 583.0 580.7 578.5 576.3 574.2 572.1 570.1 568.0 565.8 563.6 561.2 558.8 556.2 553.5 550.6 547.5 544.3 541.0 537.5 533.8 530.1 526.2 522.3 518.3 514.3 510.3 506.3 502.5 498.7 495.0 491.5 488.2 485.0 482.1
662.4 662.8 663.1 663.4 663.8 664.2 664.6 665.2 665.8 666.6 667.4 668.4 669.4 670.6 671.9 673.2 674.5 675.9 677.3 678.5 679.8 680.9 681.8 682.6 683.1 683.5 683.5 683.3 682.7 681.9 680.7 679.2 677.3 675.2 672.7 670.0 667.0 663.8 660.4 656.9 653.2 649.4 645.5 641.7 637.8 634.1 630.4 626.8 623.3 620.0 616.8 613.8 611.0 608.4 606.0 603.7 601.5 599.5 597.5 595.6 593.8 592.0 590.1 588.2 586.3 584.2 581.9 579.6 577.0 574.3 571.3 568.1 564.8 561.2 557.4 553.5 549.4 545.2 540.9 536.5 532.0 527.6 523.2 518.8 514.5 510.4 506.5 502.7 499.2 495.9
649.5 650.2 650.9 651.6 652.4 653.2 654.1 655.2 656.3 657.7 659.1 660.8 662.6 664.5 666.5 668.6 670.8 673.0 675.2 677.4 679.4 681.4 683.2 684.9 686.3 687.4 688.3 688.8 689.0 688.8 688.3 687.4 686.2 684.6 682.7 680.4 677.9 675.1 672.1 668.9 665.5 662.0 658.5 655.0 651.4 647.9 644.5 641.2 638.1 635.1 632.2 629.6 627.1 624.9 622.8 620.9 619.1 617.4 615.8 614.3 612.8 611.3 609.8 608.2 606.5 604.6 602.6 600.4 597.9 595.2 592.3 589.1 585.7 582.0 578.1 574.0 569.6 565.1 560.5 555.8 551.0 546.1 541.3 536.6 532.0 527.4 523.1 519.0 515.1 511.4
633.9 634.9 635.8 636.8 637.9 639.1 640.4 641.9 643.6 645.4 647.4 649.7 652.1 654.6 657.4 660.2 663.2 666.1 669.2 672.1 675.1 677.9 680.5 683.0 685.2 687.2 688.8 690.1 691.0 691.6 691.8 691.6 691.0 690.0 688.6 686.9 684.9 682.6 680.1 677.4 674.4 671.4 668.3 665.2 662.0 659.0 656.0 653.1 650.3 647.8 645.4 643.2 641.2 639.4 637.8 636.3 635.0 633.8 632.7 631.7 630.6 629.6 628.4 627.2 625.8 624.3 622.6 620.6 618.3 615.8 613.0 609.9 606.5 602.8 598.8 594.6 590.2 585.5 580.7 575.7 570.7 565.6 560.5 555.5 550.5 545.7 541.1 536.7 532.5 528.6
616.2 617.3 618.5 619.7 621.1 622.5 624.2 626.0 628.0 630.3 632.8 635.5 638.5 641.6 644.9 648.4 652.0 655.7 659.4 663.2 666.8 670.4 673.8 677.0 680.0 682.7 685.1 687.2 688.8 690.1 691.0 691.4 691.5 691.1 690.4 689.3 687.9 686.2 684.2 682.0 679.6 677.1 674.5 671.8 669.2 666.6 664.2 661.8 659.6 657.6 655.7 654.1 652.6 651.4 650.3 649.4 648.6 648.0 647.5 646.9 646.4 645.9 645.3 644.5 643.6 642.5 641.1 639.5 637.5 635.3 632.7 629.8 626.6 623.0 619.1 614.9 610.4 605.7 600.8 595.8 590.6 585.4 580.2 575.0 569.8 564.9 560.0 555.4 551.0 546.9
597.1 598.4 599.6 601.0 602.5 604.1 606.0 608.1 610.4 613.0 615.8 619.0 622.3 625.9 629.7 633.7 637.9 642.2 646.5 650.8 655.1 659.3 663.4 667.3 671.0 674.4 677.4 680.2 682.5 684.4 686.0 687.1 687.8 688.1 687.9 687.5 686.6 685.5 684.1 682.5 680.7 678.7 676.7 674.7 672.6 670.6 668.7 667.0 665.3 663.9 662.7 661.7 660.8 660.2 659.8 659.5 659.4 659.4 659.4 659.5 659.6 659.7 659.6 659.4 659.0 658.4 657.5 656.3 654.8 652.9 650.7 648.1 645.1 641.8 638.1 634.1 629.7 625.2 620.3 615.3 610.2 605.0 599.7 594.5 589.3 584.3 579.4 574.7 570.2 566.0
577.4 578.6 579.9 581.3 582.9 584.6 586.6 588.8 591.3 594.1 597.2 600.6 604.3 608.2 612.4 616.8 621.4 626.1 630.8 635.7 640.5 645.2 649.8 654.3 658.5 662.5 666.1 669.4 672.4 674.9 677.0 678.7 680.0 680.9 681.4 681.5 681.3 680.7 679.9 678.9 677.7 676.3 674.9 673.5 672.1 670.7 669.4 668.3 667.3 666.6 666.0 665.6 665.5 665.5 665.8 666.2 666.7 667.4 668.1 668.9 669.6 670.3 670.9 671.3 671.5 671.4 671.1 670.4 669.4 668.0 666.3 664.1 661.5 658.5 655.1 651.4 647.4 643.0 638.4 633.6 628.7 623.6 618.5 613.4 608.3 603.3 598.5 593.9 589.5 585.3
557.6 558.8 560.0 561.4 562.9 564.7 566.7 569.0 571.6 574.5 577.7 581.2 585.1 589.2 593.6 598.2 603.1 608.1 613.2 618.3 623.5 628.6 633.6 638.5 643.2 647.6 651.7 655.5 658.9 661.9 664.6 666.8 668.6 670.0 671.0 671.7 672.0 672.0 671.8 671.4 670.7 670.0 669.2 668.4 667.6 666.8 666.2 665.7 665.4 665.3 665.4 665.7 666.3 667.0 668.0 669.1 670.3 671.7 673.1 674.5 676.0 677.3 678.6 679.6 680.5 681.0 681.3 681.3 680.8 680.0 678.7 677.1 675.0 672.5 669.6 666.3 662.7 658.7 654.5 650.0 645.4 640.6 635.8 630.9 626.1 621.4 616.8 612.3 608.1 604.1
538.5 539.5 540.6 541.9 543.3 545.0 547.0 549.2 551.8 554.7 557.9 561.5 565.4 569.6 574.1 578.8 583.8 588.9 594.2 599.5 604.9 610.3 615.5 620.7 625.6 630.3 634.8 638.9 642.7 646.1 649.1 651.8 654.0 655.9 657.4 658.5 659.4 659.9 660.2 660.3 660.2 660.1 659.8 659.6 659.4 659.3 659.3 659.4 659.8 660.3 661.1 662.0 663.2 664.7 666.3 668.1 670.0 672.0 674.1 676.3 678.4 680.4 682.3 684.0 685.5 686.8 687.7 688.2 688.4 688.2 687.6 686.5 685.0 683.1 680.8 678.0 674.9 671.5 667.8 663.8 659.6 655.3 650.9 646.5 642.0 637.7 633.4 629.3 625.4 621.8
520.3 521.2 522.2 523.3 524.6 526.2 528.0 530.1 532.6 535.4 538.6 542.0 545.9 550.0 554.5 559.2 564.2 569.3 574.6 580.0 585.4 590.9 596.2 601.5 606.6 611.4 616.1 620.4 624.4 628.1 631.4 634.4 637.0 639.2 641.1 642.6 643.8 644.8 645.6 646.1 646.6 646.9 647.2 647.5 647.9 648.3 648.9 649.6 650.6 651.7 653.1 654.7 656.5 658.5 660.8 663.2 665.8 668.4 671.2 673.9 676.7 679.4 681.9 684.3 686.4 688.3 689.9 691.1 692.0 692.4 692.4 692.0 691.2 689.9 688.2 686.1 683.6 680.8 677.7 674.3 670.8 667.0 663.2 659.3 655.4 651.6 647.8 644.2 640.8 637.5
503.6 504.3 505.1 506.0 507.2 508.6 510.3 512.2 514.5 517.2 520.2 523.5 527.2 531.2 535.5 540.0 544.9 549.9 555.1 560.4 565.7 571.1 576.4 581.6 586.7 591.6 596.3 600.8 604.9 608.7 612.2 615.3 618.1 620.6 622.7 624.6 626.2 627.5 628.6 629.6 630.4 631.2 632.0 632.7 633.6 634.5 635.6 636.9 638.3 640.0 641.9 644.0 646.4 648.9 651.7 654.7 657.8 661.1 664.4 667.7 671.0 674.3 677.4 680.4 683.1 685.6 687.8 689.7 691.2 692.3 693.0 693.2 693.1 692.5 691.5 690.1 688.3 686.2 683.8 681.2 678.3 675.3 672.1 668.9 665.7 662.5 659.3 656.3 653.4 650.7
488.6 489.1 489.7 490.5 491.4 492.6 494.1 495.9 498.0 500.4 503.1 506.2 509.7 513.4 517.5 521.8 526.4 531.2 536.2 541.3 546.4 551.6 556.7 561.8 566.8 571.6 576.2 580.6 584.7 588.6 592.1 595.3 598.3 600.9 603.2 605.2 607.0 608.6 610.0 611.3 612.5 613.6 614.7 615.9 617.1 618.5 620.0 621.6 623.5 625.6 627.9 630.5 633.3 636.3 639.6 643.0 646.6 650.3 654.0 657.8 661.6 665.4 669.0 672.5 675.8 678.9 681.6 684.1 686.2 687.9 689.2 690.2 690.7 690.8 690.5 689.9 688.9 687.5 685.9 684.0 681.9 679.7 677.3 674.8 672.3 669.8 667.4 665.1 662.9 660.8
475.4 475.7 476.1 476.7 477.5 478.5 479.8 481.3 483.2 485.4 487.9 490.7 493.8 497.3 501.0 505.0 509.3 513.8 518.4 523.2 528.0 532.9 537.8 542.6 547.4 552.0 556.4 560.6 564.6 568.4 571.9 575.1 578.0 580.7 583.1 585.3 587.2 589.0 590.6 592.1 593.5 594.9 596.2 597.7 599.2 600.8 602.6 604.6 606.8 609.3 611.9 614.8 617.9 621.3 624.9 628.6 632.5 636.5 640.7 644.8 649.0 653.1 657.1 661.0 664.8 668.3 671.5 674.5 677.1 679.4 681.3 682.9 684.1 684.9 685.3 685.4 685.2 684.6 683.8 682.7 681.4 680.0 678.4 676.8 675.1 673.4 671.8 670.2 668.7 667.4
464.0 464.2 464.5 464.9 465.5 466.4 467.4 468.7 470.4 472.3 474.5 477.0 479.8 482.9 486.3 489.9 493.8 497.9 502.1 506.5 511.0 515.5 520.0 524.5 528.9 533.3 537.4 541.4 545.2 548.8 552.2 555.3 558.2 560.8 563.2 565.4 567.4 569.2 570.9 572.5 574.1 575.6 577.2 578.8 580.5 582.4 584.4 586.6 589.0 591.6 594.5 597.6 600.9 604.5 608.2 612.2 616.3 620.5 624.8 629.2 633.6 638.0 642.3 646.4 650.5 654.3 658.0 661.3 664.4 667.2 669.6 671.8 673.5 675.0 676.1 676.9 677.4 677.6 677.5 677.3 676.8 676.2 675.5 674.7 673.8 673.0 672.2 671.4 670.7 670.1
454.4 454.5 454.7 455.0 455.5 456.1 457.0 458.1 459.5 461.2 463.1 465.3 467.8 470.5 473.5 476.7 480.2 483.8 487.6 491.6 495.6 499.7 503.8 507.9 511.9 515.9 519.7 523.5 527.0 530.4 533.5 536.5 539.2 541.7 544.0 546.2 548.2 550.0 551.7 553.4 555.0 556.6 558.3 560.0 561.8 563.8 565.9 568.2 570.7 573.4 576.4 579.5 582.9 586.6 590.4 594.4 598.5 602.8 607.2 611.7 616.1 620.6 625.0 629.4 633.6 637.6 641.5 645.2 648.6 651.7 654.6 657.2 659.5 661.5 663.2 664.7 665.8 666.8 667.5 668.0 668.3 668.5 668.6 668.7 668.7 668.6 668.6 668.7 668.7 668.9
446.5 446.5 446.7 446.9 447.3 447.8 448.5 449.5 450.7 452.0 453.7 455.6 457.7 460.1 462.7 465.5 468.5 471.7 475.0 478.5 482.0 485.7 489.3 493.0 496.6 500.2 503.7 507.1 510.3 513.4 516.3 519.0 521.6 524.0 526.2 528.2 530.1 531.9 533.6 535.2 536.8 538.4 540.1 541.8 543.7 545.6 547.7 550.1 552.5 555.3 558.2 561.3 564.7 568.2 572.0 575.9 580.0 584.2 588.5 592.9 597.3 601.7 606.1 610.5 614.7 618.9 622.9 626.7 630.3 633.7 636.9 639.9 642.6 645.0 647.3 649.3 651.1 652.6 654.0 655.3 656.3 657.3 658.2 659.0 659.8 660.6 661.3 662.1 663.0 663.9
440.1 440.1 440.2 440.4 440.8 441.2 441.8 442.6 443.6 444.8 446.2 447.8 449.6 451.6 453.8 456.2 458.7 461.4 464.3 467.3 470.4 473.6 476.8 480.0 483.2 486.4 489.5 492.5 495.4 498.2 500.9 503.4 505.7 507.9 510.0 511.9 513.7 515.3 516.9 518.5 520.0 521.6 523.2 524.8 526.6 528.5 530.6 532.8 535.2 537.8 540.6 543.5 546.7 550.1 553.7 557.4 561.3 565.3 569.4 573.6 577.8 582.0 586.3 590.5 594.7 598.8 602.7 606.6 610.3 613.8 617.2 620.4 623.4 626.2 628.9 631.3 633.6 635.8 637.8 639.6 641.4 643.0 644.6 646.2 647.7 649.2 650.6 652.2 653.7 655.3
435.0 435.1 435.3 435.5 435.8 436.2 436.7 437.4 438.3 439.2 440.4 441.7 443.2 444.9 446.7 448.7 450.8 453.1 455.5 458.1 460.7 463.4 466.1 468.9 471.7 474.5 477.3 480.0 482.6 485.1 487.5 489.7 491.9 493.9 495.7 497.5 499.1 500.7 502.1 503.6 505.0 506.4 507.9 509.4 511.1 512.8 514.7 516.8 519.0 521.4 524.0 526.7 529.7 532.8 536.1 539.5 543.0 546.7 550.5 554.4 558.3 562.2 566.2 570.2 574.1 578.0 581.8 585.6 589.2 592.8 596.2 599.6 602.8 605.8 608.8 611.6 614.3 616.9 619.4 621.8 624.1 626.3 628.5 630.7 632.8 635.0 637.1 639.2 641.4 643.6
431.1 431.3 431.5 431.8 432.1 432.5 433.0 433.6 434.4 435.2 436.2 437.2 438.5 439.8 441.3 442.9 444.7 446.5 448.5 450.6 452.8 455.1 457.4 459.8 462.3 464.7 467.1 469.5 471.8 474.0 476.2 478.2 480.1 482.0 483.6 485.2 486.7 488.1 489.4 490.7 492.0 493.2 494.6 495.9 497.4 498.9 500.6 502.5 504.4 506.6 508.9 511.3 513.9 516.7 519.6 522.6 525.8 529.0 532.4 535.8 539.3 542.9 546.5 550.1 553.7 557.3 560.8 564.4 567.9 571.4 574.7 578.1 581.3 584.5 587.7 590.7 593.7 596.7 599.5 602.4 605.1 607.9 610.6 613.3 615.9 618.6 621.3 623.9 626.6 629.3
428.1 428.4 428.8 429.1 429.5 430.0 430.5 431.1 431.7 432.4 433.2 434.1 435.1 436.2 437.4 438.6 440.0 441.5 443.1 444.9 446.7 448.6 450.6 452.6 454.7 456.8 458.9 461.0 463.1 465.1 467.1 468.9 470.6 472.3 473.8 475.2 476.5 477.7 478.9 480.0 481.1 482.2 483.3 484.5 485.7 487.0 488.5 490.0 491.7 493.5 495.5 497.5 499.8 502.1 504.6 507.2 509.8 512.6 515.5 518.4 521.4 524.5 527.6 530.8 533.9 537.2 540.4 543.6 546.9 550.1 553.4 556.6 559.9 563.1 566.3 569.5 572.7 575.8 579.0 582.1 585.3 588.4 591.5 594.6 597.7 600.8 603.8 606.9 610.0 613.0
425.9 426.4 426.8 427.3 427.9 428.4 428.9 429.5 430.1 430.8 431.4 432.2 432.9 433.8 434.7 435.7 436.8 438.0 439.2 440.6 442.1 443.7 445.4 447.1 448.9 450.8 452.7 454.6 456.5 458.3 460.1 461.8 463.3 464.8 466.2 467.4 468.6 469.6 470.6 471.6 472.4 473.3 474.2 475.1 476.1 477.2 478.3 479.6 480.9 482.4 483.9 485.6 487.4 489.3 491.3 493.4 495.5 497.8 500.1 502.5 504.9 507.5 510.0 512.7 515.4 518.1 520.9 523.8 526.7 529.7 532.7 535.8 538.9 542.0 545.2 548.5 551.8 555.1 558.4 561.8 565.1 568.5 571.9 575.3 578.7 582.1 585.5 588.9 592.2 595.5
424.3 425.0 425.6 426.2 426.9 427.5 428.1 428.7 429.3 429.9 430.5 431.1 431.8 432.4 433.1 433.9 434.7 435.6 436.6 437.7 438.9 440.3 441.7 443.2 444.9 446.5 448.3 450.0 451.8 453.5 455.1 456.7 458.2 459.5 460.8 461.9 462.9 463.8 464.6 465.3 466.0 466.6 467.3 467.9 468.6 469.4 470.2 471.1 472.1 473.2 474.3 475.6 476.9 478.3 479.8 481.4 483.0 484.7 486.4 488.3 490.1 492.1 494.1 496.2 498.3 500.6 502.9 505.3 507.9 510.5 513.2 516.0 519.0 522.0 525.1 528.3 531.6 535.0 538.4 541.9 545.4 549.0 552.6 556.2 559.8 563.4 566.9 570.5 574.0 577.4
423.2 424.0 424.9 425.7 426.5 427.2 427.9 428.6 429.2 429.8 430.3 430.8 431.3 431.8 432.4 432.9 433.6 434.3 435.1 436.0 437.0 438.2 439.4 440.8 442.3 443.9 445.5 447.2 448.9 450.6 452.2 453.7 455.1 456.4 457.5 458.5 459.3 460.1 460.7 461.2 461.6 462.0 462.4 462.7 463.1 463.6 464.0 464.6 465.2 465.9 466.6 467.4 468.3 469.2 470.2 471.2 472.3 473.4 474.6 475.8 477.1 478.5 479.9 481.4 483.0 484.7 486.6 488.5 490.6 492.9 495.3 497.8 500.5 503.3 506.3 509.4 512.6 516.0 519.4 522.9 526.5 530.2 533.9 537.6 541.3 545.0 548.7 552.3 555.9 559.4
422.4 423.5 424.5 425.5 426.4 427.3 428.1 428.9 429.5 430.1 430.6 431.1 431.5 431.9 432.3 432.8 433.2 433.8 434.4 435.2 436.1 437.2 438.4 439.7 441.2 442.7 444.4 446.1 447.8 449.4 451.0 452.5 453.9 455.1 456.2 457.1 457.8 458.3 458.7 459.0 459.2 459.3 459.4 459.4 459.5 459.6 459.7 459.9 460.1 460.3 460.7 461.0 461.4 461.9 462.3 462.8 463.4 463.9 464.6 465.2 465.9 466.7 467.5 468.5 469.5 470.7 472.1 473.6 475.2 477.1 479.1 481.3 483.8 486.4 489.1 492.1 495.2 498.5 501.9 505.4 509.0 512.7 516.4 520.1 523.9 527.6 531.3 534.9 538.5 541.9
421.9 423.2 424.4 425.6 426.7 427.7 428.6 429.5 430.2 430.8 431.3 431.7 432.1 432.5 432.8 433.1 433.5 434.0 434.6 435.3 436.1 437.2 438.4 439.7 441.2 442.9 444.6 446.4 448.1 449.9 451.6 453.1 454.5 455.7 456.7 457.5 458.1 458.5 458.7 458.7 458.6 458.4 458.1 457.8 457.5 457.2 457.0 456.7 456.6 456.4 456.3 456.2 456.2 456.1 456.1 456.1 456.1 456.2 456.2 456.3 456.5 456.7 457.0 457.4 457.9 458.6 459.5 460.5 461.8 463.2 464.9 466.8 468.9 471.3 473.8 476.6 479.6 482.7 486.1 489.5 493.1 496.7 500.4 504.1 507.8 511.5 515.1 518.7 522.1 525.5
421.6 423.0 424.5 425.8 427.1 428.2 429.3 430.2 431.0 431.7 432.2 432.7 433.0 433.3 433.6 433.9 434.3 434.7 435.3 436.0 436.9 438.0 439.3 440.8 442.4 444.2 446.1 448.0 449.9 451.8 453.6 455.3 456.7 457.9 458.9 459.6 460.0 460.2 460.2 460.0 459.6 459.0 458.4 457.8 457.1 456.4 455.7 455.0 454.4 453.9 453.3 452.8 452.3 451.8 451.4 450.9 450.4 449.9 449.5 449.1 448.7 448.4 448.2 448.1 448.1 448.4 448.7 449.3 450.2 451.2 452.6 454.1 456.0 458.1 460.5 463.0 465.9 468.9 472.1 475.4 478.9 482.5 486.1 489.7 493.3 496.9 500.4 503.9 507.2 510.4
421.4 423.0 424.6 426.1 427.6 428.9 430.0 431.1 431.9 432.7 433.2 433.7 434.1 434.4 434.7 435.0 435.4 435.9 436.5 437.3 438.3 439.6 441.0 442.7 444.5 446.5 448.7 450.8 453.0 455.1 457.1 458.8 460.4 461.6 462.6 463.2 463.5 463.5 463.2 462.7 461.9 461.0 460.0 459.0 457.8 456.7 455.6 454.5 453.5 452.5 451.5 450.6 449.7 448.7 447.8 446.9 446.0 445.1 444.2 443.3 442.4 441.7 441.0 440.4 440.0 439.8 439.8 440.0 440.4 441.2 442.2 443.4 445.0 446.9 449.0 451.4 454.1 456.9 460.0 463.2 466.6 470.0 473.5 477.1 480.6 484.1 487.4 490.7 493.8 496.8
421.3 423.1 424.8 426.5 428.1 429.5 430.8 431.9 432.9 433.7 434.3 434.8 435.2 435.6 435.9 436.3 436.8 437.4 438.1 439.1 440.3 441.7 443.4 445.3 447.5 449.8 452.2 454.7 457.2 459.5 461.7 463.6 465.3 466.6 467.5 468.1 468.2 468.0 467.4 466.6 465.5 464.2 462.7 461.2 459.6 458.1 456.5 455.0 453.5 452.1 450.7 449.3 448.0 446.7 445.3 444.0 442.7 441.4 440.0 438.7 437.5 436.3 435.2 434.3 433.5 432.8 432.5 432.3 432.4 432.8 433.5 434.5 435.9 437.5 439.4 441.6 444.1 446.8 449.8 452.9 456.1 459.4 462.8 466.2 469.6 472.9 476.1 479.2 482.1 484.9
421.3 423.2 425.1 426.9 428.6 430.1 431.5 432.7 433.7 434.6 435.3 435.9 436.4 436.8 437.3 437.7 438.3 439.0 440.0 441.1 442.6 444.3 446.3 448.6 451.1 453.8 456.6 459.4 462.2 464.9 467.3 469.5 471.3 472.6 473.5 474.0 474.0 473.5 472.7 471.4 469.9 468.2 466.3 464.3 462.2 460.2 458.1 456.1 454.2 452.4 450.5 448.8 447.1 445.4 443.7 442.0 440.3 438.6 436.9 435.3 433.7 432.1 430.7 429.4 428.2 427.3 426.6 426.1 426.0 426.1 426.5 427.3 428.4 429.8 431.6 433.6 435.9 438.5 441.3 444.3 447.4 450.6 453.8 457.1 460.3 463.5 466.5 469.4 472.1 474.6
421.2 423.3 425.3 427.2 429.0 430.6 432.1 433.4 434.5 435.4 436.2 436.9 437.5 438.0 438.5 439.2 439.9 440.8 442.0 443.4 445.2 447.2 449.6 452.3 455.2 458.4 461.6 464.9 468.0 471.0 473.8 476.2 478.1 479.5 480.4 480.8 480.6 479.9 478.7 477.1 475.1 472.9 470.5 468.0 465.4 462.9 460.3 457.9 455.5 453.2 450.9 448.8 446.7 444.6 442.6 440.6 438.6 436.6 434.6 432.6 430.7 428.9 427.2 425.6 424.2 423.0 422.0 421.3 420.9 420.8 421.0 421.6 422.5 423.7 425.3 427.2 429.3 431.8 434.4 437.3 440.2 443.3 446.4 449.5 452.6 455.6 458.4 461.1 463.6 465.9
421.2 423.4 425.5 427.4 429.3 431.0 432.6 433.9 435.1 436.1 437.0 437.7 438.4 439.1 439.8 440.6 441.5 442.7 444.1 445.9 448.0 450.4 453.2 456.4 459.8 463.4 467.1 470.8 474.4 477.8 480.8 483.5 485.5 487.1 487.9 488.2 487.8 486.8 485.2 483.2 480.8 478.1 475.2 472.1 469.0 465.9 462.9 459.9 457.0 454.3 451.7 449.1 446.7 444.3 442.0 439.7 437.4 435.1 432.9 430.7 428.6 426.5 424.6 422.8 421.1 419.7 418.5 417.6 417.0 416.7 416.7 417.1 417.9 419.0 420.4 422.1 424.2 426.5 429.0 431.7 434.5 437.4 440.4 443.4 446.3 449.1 451.8 454.3 456.6 458.6
421.2 423.4 425.6 427.6 429.5 431.3 432.9 434.3 435.5 436.6 437.6 438.4 439.2 440.0 440.9 441.8 443.0 444.5 446.2 448.3 450.8 453.7 457.0 460.6 464.6 468.7 472.9 477.1 481.1 484.9 488.3 491.1 493.4 495.0 495.8 495.9 495.3 494.0 492.1 489.7 486.8 483.5 480.0 476.4 472.8 469.1 465.5 462.1 458.8 455.6 452.6 449.7 446.9 444.2 441.6 439.1 436.6 434.1 431.7 429.3 427.0 424.8 422.6 420.7 418.9 417.3 415.9 414.9 414.1 413.7 413.6 413.9 414.5 415.4 416.7 418.3 420.2 422.4 424.8 427.3 430.0 432.8 435.7 438.5 441.2 443.9 446.4 448.7 450.8 452.6
421.2 423.4 425.6 427.6 429.6 431.4 433.0 434.5 435.8 436.9 437.9 438.9 439.8 440.7 441.8 443.0 444.4 446.2 448.3 450.8 453.7 457.1 460.8 465.0 469.4 474.1 478.8 483.5 488.0 492.1 495.8 498.9 501.4 503.0 503.8 503.8 503.0 501.4 499.1 496.1 492.7 489.0 484.9 480.8 476.5 472.3 468.2 464.3 460.5 456.9 453.5 450.3 447.2 444.3 441.5 438.7 436.0 433.4 430.8 428.3 425.8 423.5 421.3 419.2 417.3 415.6 414.2 413.0 412.1 411.6 411.4 411.5 412.0 412.9 414.1 415.5 417.3 419.4 421.6 424.1 426.6 429.3 431.9 434.6 437.2 439.7 442.0 444.1 446.0 447.7
421.2 423.4 425.5 427.6 429.5 431.3 432.9 434.4 435.8 437.0 438.1 439.1 440.2 441.3 442.5 443.9 445.7 447.7 450.2 453.1 456.4 460.3 464.6 469.2 474.2 479.4 484.6 489.8 494.7 499.3 503.3 506.7 509.2 510.9 511.7 511.5 510.4 508.5 505.8 502.4 498.5 494.2 489.6 484.9 480.1 475.4 470.7 466.3 462.1 458.1 454.4 450.8 447.5 444.3 441.3 438.4 435.6 432.8 430.1 427.5 425.0 422.6 420.3 418.2 416.3 414.5 413.0 411.8 410.9 410.3 410.0 410.0 410.5 411.2 412.3 413.6 415.3 417.2 419.3 421.6 424.1 426.5 429.1 431.6 434.0 436.3 438.5 440.4 442.2 443.6
421.2 423.3 425.4 427.4 429.3 431.1 432.7 434.2 435.5 436.8 438.0 439.1 440.3 441.5 443.0 444.7 446.7 449.0 451.9 455.2 459.0 463.3 468.1 473.3 478.8 484.4 490.2 495.8 501.2 506.1 510.4 514.0 516.7 518.4 519.1 518.8 517.5 515.2 512.2 508.3 503.9 499.1 494.0 488.7 483.3 478.1 473.0 468.1 463.5 459.1 455.0 451.2 447.6 444.3 441.1 438.0 435.1 432.3 429.6 427.0 424.5 422.0 419.8 417.6 415.7 413.9 412.4 411.2 410.2 409.6 409.2 409.2 409.6 410.2 411.2 412.5 414.0 415.8 417.8 419.9 422.2 424.5 426.9 429.2 431.5 433.6 435.6 437.4 439.0 440.3
421.2 423.2 425.2 427.1 428.9 430.7 432.2 433.7 435.1 436.4 437.6 438.8 440.1 441.6 443.2 445.1 447.4 450.1 453.3 457.0 461.2 466.0 471.3 476.9 482.9 489.1 495.3 501.4 507.2 512.4 517.0 520.8 523.5 525.3 525.9 525.5 523.9 521.3 517.9 513.6 508.7 503.4 497.7 491.9 486.1 480.3 474.8 469.5 464.4 459.8 455.4 451.3 447.6 444.1 440.8 437.6 434.7 431.8 429.1 426.5 424.0 421.7 419.4 417.3 415.4 413.7 412.2 411.0 410.1 409.4 409.0 409.0 409.3 409.9 410.7 411.9 413.3 415.0 416.8 418.8 420.9 423.1 425.2 427.4 429.5 431.5 433.3 434.9 436.3 437.5
421.1 423.0 424.9 426.7 428.4 430.1 431.6 433.0 434.4 435.7 437.0 438.3 439.7 441.3 443.1 445.3 447.8 450.8 454.4 458.4 463.1 468.3 474.0 480.1 486.6 493.2 499.9 506.3 512.4 518.0 522.8 526.7 529.6 531.3 531.9 531.2 529.4 526.6 522.7 518.1 512.8 506.9 500.8 494.5 488.2 482.0 476.0 470.4 465.0 460.0 455.4 451.2 447.3 443.6 440.3 437.1 434.1 431.3 428.7 426.1 423.7 421.4 419.3 417.3 415.5 413.8 412.4 411.2 410.3 409.7 409.3 409.2 409.5 410.0 410.8 411.8 413.1 414.6 416.3 418.1 420.0 422.0 424.0 426.0 427.9 429.7 431.3 432.8 434.0 435.1
421.0 422.8 424.5 426.2 427.8 429.3 430.8 432.2 433.5 434.8 436.1 437.5 439.0 440.7 442.8 445.1 447.9 451.2 455.1 459.5 464.5 470.1 476.2 482.8 489.6 496.6 503.6 510.4 516.8 522.6 527.6 531.6 534.5 536.2 536.7 535.9 533.9 530.8 526.6 521.6 515.8 509.6 503.1 496.3 489.6 483.1 476.7 470.7 465.1 459.9 455.1 450.7 446.6 443.0 439.6 436.4 433.5 430.8 428.2 425.8 423.5 421.3 419.3 417.4 415.7 414.2 412.9 411.8 410.9 410.3 409.9 409.8 410.0 410.5 411.2 412.1 413.3 414.6 416.1 417.8 419.5 421.3 423.1 424.8 426.5 428.1 429.6 430.9 432.0 432.9
420.9 422.5 424.1 425.6 427.0 428.5 429.8 431.1 432.4 433.7 435.0 436.5 438.1 439.9 442.1 444.7 447.7 451.2 455.4 460.1 465.5 471.4 477.8 484.7 491.9 499.2 506.5 513.6 520.2 526.1 531.3 535.3 538.3 540.0 540.3 539.4 537.2 533.8 529.3 524.0 517.9 511.3 504.4 497.3 490.3 483.4 476.8 470.5 464.7 459.3 454.3 449.8 445.7 442.0 438.6 435.5 432.7 430.1 427.6 425.4 423.2 421.2 419.4 417.7 416.1 414.7 413.5 412.5 411.8 411.2 410.9 410.8 410.9 411.3 411.9 412.7 413.8 414.9 416.3 417.7 419.2 420.8 422.3 423.9 425.4 426.8 428.1 429.2 430.1 430.9
420.8 422.2 423.5 424.9 426.2 427.4 428.7 429.9 431.1 432.3 433.7 435.2 436.9 438.8 441.1 443.9 447.1 450.9 455.3 460.3 465.9 472.1 478.8 486.0 493.4 501.0 508.5 515.7 522.5 528.5 533.7 537.8 540.7 542.3 542.6 541.5 539.1 535.5 530.8 525.2 518.8 512.0 504.8 497.4 490.1 483.0 476.1 469.7 463.7 458.1 453.1 448.6 444.5 440.8 437.5 434.5 431.8 429.3 427.0 424.9 423.0 421.2 419.5 418.0 416.7 415.4 414.4 413.5 412.8 412.3 412.1 412.0 412.1 412.4 412.9 413.6 414.5 415.5 416.6 417.8 419.1 420.5 421.8 423.1 424.4 425.6 426.6 427.6 428.4 429.0
420.7 421.8 423.0 424.1 425.2 426.3 427.4 428.5 429.6 430.8 432.2 433.7 435.4 437.5 439.9 442.8 446.2 450.1 454.7 459.9 465.8 472.2 479.1 486.4 494.1 501.8 509.4 516.7 523.6 529.7 534.8 538.9 541.8 543.3 543.5 542.2 539.6 535.9 531.0 525.1 518.6 511.5 504.1 496.6 489.1 481.8 474.8 468.2 462.1 456.6 451.5 447.0 442.9 439.3 436.1 433.3 430.7 428.4 426.4 424.5 422.8 421.2 419.8 418.5 417.3 416.3 415.4 414.7 414.1 413.7 413.4 413.4 413.4 413.7 414.1 414.7 415.4 416.2 417.1 418.1 419.2 420.2 421.3 422.4 423.4 424.4 425.3 426.1 426.7 427.2
420.6 421.5 422.4 423.3 424.2 425.1 426.0 427.0 428.0 429.2 430.5 432.0 433.8 435.9 438.4 441.4 444.9 449.0 453.8 459.1 465.1 471.7 478.7 486.2 493.9 501.6 509.3 516.7 523.5 529.6 534.7 538.7 541.5 542.9 542.9 541.5 538.8 534.9 529.9 523.9 517.2 510.0 502.5 494.8 487.2 479.9 472.8 466.2 460.1 454.5 449.5 445.0 441.1 437.6 434.5 431.9 429.5 427.4 425.6 424.0 422.5 421.2 420.0 419.0 418.0 417.2 416.5 415.9 415.5 415.2 415.0 414.9 415.0 415.2 415.5 415.9 416.4 417.1 417.8 418.5 419.3 420.1 421.0 421.8 422.6 423.3 424.0 424.5 425.0 425.4
420.5 421.1 421.7 422.4 423.0 423.8 424.5 425.3 426.3 427.3 428.6 430.1 431.9 434.1 436.7 439.8 443.4 447.6 452.4 457.9 463.9 470.6 477.7 485.1 492.9 500.6 508.2 515.5 522.3 528.2 533.2 537.1 539.8 541.1 541.0 539.5 536.7 532.7 527.5 521.5 514.8 507.5 499.9 492.2 484.6 477.2 470.2 463.6 457.6 452.1 447.2 442.8 439.0 435.7 432.8 430.3 428.2 426.4 424.8 423.4 422.2 421.2 420.3 419.5 418.8 418.2 417.7 417.3 417.0 416.8 416.6 416.6 416.6 416.7 416.9 417.2 417.6 418.0 418.5 419.0 419.5 420.1 420.6 421.2 421.7 422.2 422.6 423.0 423.4 423.6
420.3 420.7 421.0 421.4 421.9 422.4 423.0 423.6 424.5 425.4 426.6 428.1 429.9 432.1 434.7 437.9 441.6 445.8 450.7 456.2 462.3 468.9 476.0 483.4 491.1 498.7 506.2 513.4 520.0 525.8 530.6 534.3 536.8 538.0 537.8 536.2 533.3 529.2 524.1 518.0 511.3 504.0 496.5 488.9 481.3 474.0 467.1 460.6 454.7 449.3 444.5 440.3 436.7 433.5 430.9 428.7 426.8 425.2 423.9 422.9 422.0 421.2 420.6 420.1 419.6 419.3 419.0 418.7 418.5 418.4 418.3 418.3 418.3 418.4 418.5 418.6 418.8 419.0 419.3 419.5 419.8 420.1 420.3 420.6 420.9 421.1 421.4 421.6 421.7 421.8
420.2 420.2 420.3 420.5 420.7 421.0 421.4 421.9 422.6 423.5 424.6 426.0 427.8 430.0 432.7 435.8 439.5 443.8 448.7 454.2 460.3 466.8 473.8 481.1 488.6 496.1 503.4 510.3 516.7 522.3 526.9 530.4 532.7 533.7 533.4 531.7 528.8 524.7 519.6 513.5 506.9 499.7 492.3 484.8 477.4 470.2 463.4 457.1 451.4 446.2 441.6 437.6 434.2 431.3 428.9 426.9 425.3 424.0 423.0 422.2 421.7 421.2 420.9 420.6 420.5 420.3 420.2 420.2 420.1 420.1 420.1 420.1 420.1 420.1 420.1 420.1 420.1 420.1 420.1 420.1 420.1 420.1 420.1 420.1 420.1 420.1 420.1 420.1 420.1 420.1
420.0 419.8 419.6 419.5 419.5 419.6 419.8 420.1 420.7 421.5 422.5 423.9 425.7 427.8 430.5 433.6 437.3 441.6 446.5 451.9 457.9 464.3 471.1 478.2 485.5 492.8 499.8 506.5 512.6 517.9 522.3 525.6 527.7 528.5 528.1 526.3 523.4 519.3 514.2 508.3 501.7 494.7 487.5 480.2 473.0 466.0 459.4 453.4 447.8 442.8 438.5 434.7 431.6 428.9 426.8 425.1 423.8 422.8 422.1 421.6 421.3 421.2 421.2 421.2 421.3 421.4 421.5 421.6 421.7 421.8 421.9 421.9 421.8 421.8 421.7 421.5 421.3 421.1 420.9 420.6 420.4 420.1 419.8 419.5 419.3 419.0 418.8 418.6 418.5 418.4
419.9 419.4 419.0 418.6 418.3 418.2 418.2 418.4 418.8 419.5 420.4 421.8 423.5 425.6 428.2 431.4 435.0 439.2 444.0 449.3 455.2 461.5 468.1 475.0 482.0 488.9 495.6 502.0 507.8 512.8 516.9 519.9 521.8 522.5 521.9 520.1 517.2 513.1 508.1 502.4 496.0 489.2 482.2 475.1 468.2 461.5 455.2 449.4 444.1 439.4 435.3 431.8 428.9 426.5 424.7 423.2 422.2 421.6 421.2 421.0 421.0 421.2 421.4 421.8 422.1 422.5 422.8 423.1 423.3 423.5 423.6 423.6 423.6 423.5 423.2 423.0 422.6 422.2 421.7 421.2 420.7 420.1 419.6 419.0 418.5 418.0 417.6 417.2 416.9 416.7
419.7 419.0 418.3 417.7 417.2 416.8 416.6 416.7 417.0 417.5 418.4 419.7 421.3 423.4 426.0 429.0 432.6 436.8 441.5 446.7 452.3 458.4 464.8 471.4 478.0 484.7 491.0 497.0 502.4 507.1 510.9 513.7 515.4 515.9 515.2 513.4 510.4 506.5 501.6 496.0 489.9 483.3 476.6 469.8 463.1 456.8 450.8 445.2 440.2 435.8 432.0 428.8 426.2 424.1 422.5 421.4 420.7 420.3 420.2 420.4 420.7 421.2 421.7 422.3 422.9 423.5 424.0 424.5 424.8 425.1 425.3 425.3 425.3 425.1 424.8 424.3 423.8 423.2 422.5 421.8 421.0 420.2 419.3 418.5 417.8 417.1 416.4 415.9 415.4 415.1
419.6 418.6 417.7 416.8 416.1 415.5 415.2 415.1 415.2 415.6 416.4 417.6 419.2 421.2 423.7 426.7 430.3 434.3 438.9 443.9 449.3 455.2 461.3 467.5 473.9 480.1 486.1 491.7 496.8 501.1 504.6 507.1 508.5 508.9 508.1 506.2 503.3 499.5 494.8 489.4 483.5 477.2 470.8 464.3 458.0 451.9 446.3 441.1 436.4 432.3 428.8 425.9 423.6 421.8 420.5 419.7 419.2 419.1 419.3 419.8 420.4 421.1 421.9 422.8 423.6 424.4 425.2 425.8 426.3 426.7 426.9 427.0 426.9 426.6 426.2 425.7 425.0 424.2 423.3 422.3 421.3 420.2 419.1 418.1 417.1 416.2 415.3 414.6 414.0 413.5
419.5 418.2 417.1 416.0 415.1 414.3 413.8 413.5 413.5 413.9 414.6 415.7 417.2 419.2 421.6 424.5 427.9 431.9 436.2 441.1 446.3 451.9 457.7 463.6 469.6 475.5 481.1 486.3 490.9 494.9 498.0 500.3 501.5 501.7 500.8 498.9 496.1 492.3 487.8 482.6 477.0 471.1 465.0 458.8 452.9 447.2 441.8 437.0 432.6 428.9 425.7 423.1 421.0 419.5 418.5 418.0 417.8 418.0 418.5 419.2 420.1 421.1 422.2 423.2 424.3 425.3 426.2 427.0 427.6 428.1 428.4 428.5 428.4 428.0 427.6 426.9 426.0 425.1 424.0 422.8 421.5 420.2 418.9 417.7 416.5 415.3 414.3 413.4 412.7 412.1
419.3 417.9 416.5 415.3 414.2 413.2 412.6 412.1 412.0 412.3 412.9 413.9 415.3 417.2 419.6 422.4 425.7 429.5 433.7 438.3 443.3 448.6 454.1 459.7 465.3 470.8 476.0 480.8 485.0 488.6 491.4 493.4 494.4 494.5 493.5 491.6 488.8 485.2 480.9 476.0 470.6 465.0 459.2 453.5 447.9 442.5 437.6 433.0 429.0 425.6 422.7 420.4 418.6 417.4 416.7 416.4 416.5 417.0 417.7 418.7 419.8 421.0 422.4 423.7 424.9 426.1 427.2 428.1 428.9 429.4 429.7 429.8 429.7 429.3 428.8 428.0 427.0 425.9 424.6 423.2 421.8 420.3 418.8 417.3 415.9 414.6 413.4 412.3 411.5 410.8
419.2 417.6 416.0 414.6 413.3 412.3 411.4 410.9 410.7 410.8 411.3 412.3 413.6 415.4 417.7 420.4 423.6 427.3 431.3 435.7 440.5 445.5 450.6 455.9 461.1 466.2 470.9 475.3 479.2 482.5 485.0 486.7 487.5 487.4 486.4 484.5 481.7 478.3 474.1 469.5 464.4 459.1 453.7 448.3 443.1 438.1 433.5 429.3 425.7 422.5 419.9 417.9 416.4 415.5 415.0 415.0 415.3 416.0 417.0 418.2 419.5 421.0 422.5 424.0 425.5 426.8 428.1 429.1 429.9 430.5 430.9 431.0 430.9 430.5 429.8 429.0 427.9 426.6 425.2 423.6 422.0 420.3 418.6 417.0 415.4 413.9 412.6 411.4 410.5 409.7
419.1 417.4 415.6 414.0 412.6 411.4 410.5 409.8 409.5 409.6 410.0 410.9 412.1 413.9 416.0 418.7 421.7 425.2 429.0 433.2 437.7 442.4 447.3 452.2 457.0 461.7 466.1 470.1 473.6 476.5 478.7 480.1 480.8 480.5 479.5 477.6 475.0 471.6 467.7 463.3 458.6 453.6 448.5 443.5 438.6 434.0 429.8 425.9 422.6 419.8 417.5 415.7 414.5 413.7 413.5 413.7 414.3 415.2 416.4 417.8 419.3 421.0 422.7 424.3 425.9 427.4 428.8 429.9 430.8 431.5 431.9 432.0 431.9 431.5 430.8 429.8 428.6 427.2 425.7 424.0 422.2 420.3 418.5 416.7 414.9 413.3 411.9 410.6 409.6 408.8
419.1 417.1 415.3 413.6 412.1 410.8 409.7 409.0 408.6 408.5 408.9 409.7 410.9 412.5 414.6 417.1 420.0 423.3 427.0 431.0 435.2 439.6 444.1 448.7 453.1 457.4 461.5 465.1 468.3 470.8 472.8 474.0 474.4 474.1 473.0 471.1 468.6 465.4 461.7 457.6 453.1 448.5 443.8 439.1 434.6 430.3 426.4 422.9 419.8 417.3 415.3 413.8 412.8 412.3 412.2 412.6 413.4 414.5 415.8 417.4 419.1 420.9 422.8 424.6 426.3 427.9 429.4 430.6 431.6 432.3 432.7 432.9 432.7 432.2 431.5 430.5 429.2 427.7 426.0 424.2 422.3 420.4 418.4 416.4 414.6 412.9 411.3 410.0 408.9 408.0
419.0 417.0 415.1 413.3 411.6 410.2 409.1 408.3 407.8 407.7 408.0 408.7 409.8 411.4 413.4 415.8 418.5 421.7 425.1 428.9 432.9 437.0 441.2 445.4 449.5 453.5 457.1 460.4 463.2 465.5 467.2 468.2 468.5 468.0 466.9 465.1 462.6 459.6 456.1 452.3 448.1 443.8 439.4 435.1 430.9 427.0 423.4 420.2 417.5 415.2 413.4 412.1 411.4 411.0 411.2 411.8 412.7 413.9 415.4 417.1 418.9 420.9 422.8 424.7 426.6 428.3 429.8 431.1 432.1 432.9 433.3 433.5 433.3 432.8 432.0 431.0 429.6 428.1 426.3 424.4 422.4 420.4 418.3 416.3 414.3 412.5 410.9 409.5 408.3 407.4
419.0 416.9 414.9 413.0 411.4 409.9 408.7 407.8 407.3 407.2 407.4 408.0 409.1 410.5 412.4 414.7 417.3 420.3 423.5 427.1 430.8 434.6 438.5 442.4 446.2 449.8 453.1 456.0 458.6 460.6 462.0 462.8 463.0 462.5 461.3 459.6 457.2 454.4 451.1 447.5 443.6 439.6 435.5 431.6 427.7 424.1 420.9 418.0 415.5 413.4 411.9 410.8 410.2 410.1 410.4 411.1 412.1 413.5 415.1 416.9 418.8 420.8 422.8 424.8 426.7 428.5 430.0 431.4 432.4 433.2 433.7 433.9 433.7 433.2 432.4 431.3 429.9 428.3 426.5 424.6 422.5 420.4 418.3 416.2 414.2 412.3 410.7 409.2 408.0 407.1
419.0 416.9 414.8 412.9 411.2 409.7 408.5 407.6 407.1 406.8 407.0 407.6 408.6 409.9 411.7 413.8 416.3 419.1 422.2 425.5 428.9 432.5 436.1 439.7 443.1 446.4 449.4 452.0 454.2 456.0 457.2 457.9 457.9 457.4 456.2 454.5 452.3 449.6 446.6 443.2 439.6 435.9 432.2 428.5 425.0 421.7 418.7 416.1 413.9 412.1 410.8 409.9 409.4 409.4 409.9 410.7 411.8 413.2 414.9 416.7 418.7 420.8 422.8 424.9 426.8 428.6 430.1 431.5 432.6 433.4 433.8 434.0 433.8 433.3 432.5 431.4 430.0 428.4 426.6 424.6 422.5 420.4 418.2 416.1 414.1 412.2 410.5 409.1 407.9 406.9
419.0 416.9 414.8 413.0 411.2 409.8 408.5 407.6 407.0 406.8 406.9 407.4 408.3 409.6 411.3 413.3 415.6 418.2 421.0 424.1 427.3 430.6 433.9 437.2 440.3 443.3 446.0 448.3 450.3 451.8 452.8 453.3 453.3 452.7 451.6 450.0 447.9 445.4 442.5 439.4 436.1 432.7 429.3 425.9 422.7 419.8 417.1 414.7 412.7 411.1 410.0 409.2 408.9 409.1 409.6 410.4 411.6 413.1 414.8 416.7 418.7 420.7 422.8 424.8 426.7 428.5 430.1 431.4 432.5 433.3 433.8 433.9 433.7 433.2 432.4 431.3 430.0 428.3 426.5 424.6 422.5 420.4 418.3 416.2 414.2 412.3 410.6 409.1 407.9 407.0
419.0 416.9 414.9 413.1 411.4 410.0 408.8 407.8 407.2 407.0 407.1 407.5 408.4 409.5 411.1 412.9 415.1 417.5 420.1 423.0 425.9 428.9 432.0 434.9 437.8 440.4 442.8 444.9 446.7 448.0 448.9 449.2 449.1 448.5 447.4 445.9 444.0 441.6 439.0 436.1 433.1 430.0 426.9 423.8 420.9 418.2 415.8 413.7 411.9 410.5 409.5 408.9 408.8 409.0 409.5 410.4 411.7 413.1 414.8 416.7 418.6 420.7 422.7 424.7 426.6 428.3 429.8 431.2 432.2 433.0 433.5 433.6 433.4 432.9 432.2 431.1 429.7 428.2 426.4 424.5 422.5 420.4 418.3 416.2 414.3 412.5 410.8 409.4 408.2 407.3
419.0 417.0 415.1 413.4 411.7 410.3 409.2 408.3 407.7 407.4 407.5 407.9 408.6 409.7 411.1 412.8 414.8 417.0 419.5 422.0 424.7 427.5 430.2 432.9 435.5 437.8 440.0 441.8 443.4 444.5 445.2 445.5 445.3 444.7 443.7 442.3 440.5 438.3 435.9 433.3 430.6 427.7 424.9 422.2 419.6 417.1 414.9 413.1 411.5 410.3 409.4 409.0 408.9 409.1 409.7 410.7 411.9 413.3 415.0 416.8 418.7 420.6 422.6 424.5 426.3 428.0 429.4 430.7 431.7 432.5 432.9 433.1 432.9 432.4 431.7 430.6 429.3 427.8 426.1 424.3 422.4 420.4 418.4 416.4 414.5 412.8 411.2 409.8 408.7 407.8
419.1 417.2 415.4 413.7 412.2 410.9 409.8 408.9 408.3 408.1 408.1 408.5 409.1 410.1 411.4 413.0 414.8 416.8 419.0 421.3 423.8 426.2 428.7 431.1 433.4 435.5 437.4 439.0 440.3 441.3 441.9 442.1 441.9 441.3 440.3 439.0 437.4 435.4 433.2 430.9 428.4 425.9 423.4 420.9 418.6 416.4 414.5 412.8 411.4 410.4 409.7 409.3 409.3 409.6 410.2 411.1 412.2 413.6 415.2 416.9 418.7 420.6 422.4 424.2 425.9 427.5 428.9 430.1 431.1 431.8 432.2 432.3 432.2 431.7 431.0 430.0 428.8 427.4 425.8 424.1 422.2 420.3 418.5 416.6 414.8 413.2 411.7 410.4 409.3 408.5
419.1 417.4 415.8 414.2 412.8 411.6 410.5 409.8 409.2 409.0 409.0 409.3 409.9 410.8 411.9 413.3 414.9 416.7 418.7 420.8 422.9 425.1 427.3 429.4 431.4 433.3 434.9 436.3 437.5 438.3 438.8 438.9 438.7 438.2 437.3 436.1 434.6 432.9 430.9 428.8 426.6 424.4 422.2 420.0 417.9 416.0 414.3 412.9 411.7 410.8 410.2 409.9 409.9 410.2 410.8 411.7 412.8 414.1 415.5 417.1 418.8 420.5 422.2 423.9 425.5 426.9 428.2 429.3 430.2 430.8 431.2 431.4 431.2 430.8 430.1 429.2 428.1 426.8 425.3 423.7 422.1 420.3 418.6 416.9 415.2 413.7 412.3 411.1 410.2 409.4
419.2 417.7 416.2 414.8 413.5 412.4 411.5 410.8 410.3 410.0 410.1 410.3 410.8 411.6 412.6 413.8 415.3 416.8 418.6 420.4 422.3 424.2 426.1 427.9 429.7 431.2 432.7 433.9 434.8 435.5 435.9 436.0 435.8 435.3 434.5 433.4 432.1 430.6 428.9 427.1 425.2 423.2 421.3 419.4 417.6 416.0 414.5 413.3 412.3 411.5 411.0 410.8 410.8 411.1 411.7 412.5 413.5 414.6 416.0 417.4 418.9 420.4 422.0 423.5 424.9 426.2 427.4 428.4 429.2 429.7 430.1 430.2 430.1 429.7 429.1 428.3 427.3 426.1 424.8 423.4 421.8 420.3 418.7 417.2 415.7 414.3 413.1 412.0 411.2 410.5
419.3 418.0 416.7 415.5 414.4 413.4 412.6 412.0 411.5 411.3 411.3 411.5 412.0 412.6 413.5 414.5 415.8 417.1 418.6 420.1 421.7 423.4 425.0 426.5 428.0 429.3 430.5 431.5 432.3 432.9 433.2 433.3 433.1 432.6 432.0 431.0 429.9 428.6 427.2 425.6 424.0 422.3 420.7 419.1 417.6 416.2 415.0 413.9 413.1 412.4 412.0 411.9 411.9 412.2 412.7 413.4 414.3 415.3 416.5 417.7 419.0 420.4 421.7 423.0 424.3 425.4 426.4 427.3 428.0 428.5 428.8 428.9 428.8 428.5 427.9 427.2 426.4 425.3 424.2 422.9 421.6 420.2 418.9 417.5 416.3 415.1 414.0 413.1 412.3 411.7
419.4 418.3 417.2 416.2 415.3 414.5 413.8 413.3 412.9 412.7 412.7 412.9 413.3 413.8 414.5 415.4 416.4 417.5 418.7 420.0 421.3 422.7 424.0 425.2 426.4 427.5 428.5 429.3 430.0 430.4 430.7 430.7 430.5 430.2 429.6 428.8 427.9 426.8 425.6 424.4 423.0 421.7 420.3 419.0 417.8 416.7 415.7 414.8 414.1 413.6 413.3 413.1 413.2 413.4 413.9 414.5 415.2 416.1 417.0 418.1 419.2 420.3 421.4 422.5 423.6 424.5 425.4 426.1 426.7 427.1 427.3 427.4 427.3 427.1 426.6 426.0 425.3 424.4 423.5 422.4 421.3 420.2 419.1 418.0 416.9 415.9 415.0 414.2 413.6 413.1
419.6 418.7 417.8 417.0 416.3 415.7 415.1 414.7 414.4 414.3 414.3 414.4 414.7 415.1 415.7 416.4 417.1 418.0 419.0 420.0 421.0 422.0 423.0 424.0 425.0 425.8 426.6 427.2 427.7 428.0 428.2 428.3 428.1 427.8 427.4 426.8 426.1 425.2 424.3 423.3 422.3 421.2 420.2 419.1 418.2 417.3 416.5 415.9 415.3 414.9 414.7 414.6 414.6 414.8 415.2 415.6 416.2 416.9 417.7 418.5 419.4 420.2 421.1 422.0 422.8 423.5 424.2 424.8 425.2 425.6 425.8 425.8 425.8 425.5 425.2 424.7 424.2 423.5 422.7 421.9 421.1 420.2 419.3 418.4 417.6 416.8 416.1 415.5 414.9 414.6
419.7 419.1 418.5 417.9 417.4 416.9 416.5 416.2 416.0 415.9 415.9 416.0 416.2 416.5 416.9 417.4 418.0 418.6 419.3 420.0 420.7 421.5 422.2 422.9 423.6 424.2 424.7 425.2 425.5 425.8 425.9 425.9 425.8 425.6 425.3 424.9 424.4 423.8 423.1 422.4 421.7 420.9 420.2 419.4 418.7 418.1 417.6 417.1 416.7 416.4 416.2 416.2 416.2 416.3 416.6 416.9 417.3 417.8 418.3 418.9 419.5 420.2 420.8 421.4 422.0 422.5 423.0 423.4 423.7 424.0 424.1 424.1 424.1 423.9 423.7 423.4 423.0 422.5 421.9 421.4 420.7 420.1 419.5 418.9 418.3 417.7 417.2 416.8 416.4 416.1
419.8 419.5 419.1 418.8 418.5 418.2 418.0 417.8 417.7 417.7 417.7 417.7 417.9 418.0 418.3 418.6 418.9 419.3 419.7 420.1 420.5 421.0 421.4 421.8 422.2 422.6 422.9 423.2 423.4 423.6 423.7 423.7 423.6 423.5 423.3 423.1 422.8 422.4 422.0 421.6 421.2 420.7 420.3 419.8 419.4 419.0 418.7 418.4 418.2 418.0 417.9 417.8 417.8 417.9 418.1 418.2 418.5 418.7 419.1 419.4 419.7 420.1 420.5 420.8 421.1 421.5 421.7 422.0 422.1 422.3 422.4 422.4 422.4 422.3 422.1 421.9 421.7 421.4 421.1 420.8 420.4 420.1 419.7 419.3 419.0 418.7 418.4 418.1 417.9 417.8
420.0 419.9 419.8 419.7 419.6 419.6 419.5 419.5 419.5 419.4 419.5 419.5 419.5 419.6 419.6 419.7 419.8 419.9 420.1 420.2 420.4 420.5 420.6 420.8 420.9 421.1 421.2 421.3 421.4 421.5 421.5 421.5 421.5 421.5 421.5 421.4 421.3 421.2 421.1 420.9 420.8 420.6 420.5 420.3 420.2 420.0 419.9 419.8 419.7 419.7 419.6 419.6 419.5 419.5 419.6 419.6 419.7 419.7 419.8 419.9 419.9 420.0 420.1 420.2 420.3 420.4 420.4 420.5 420.5 420.6 420.6 420.6 420.6 420.6 420.5 420.5 420.4 420.4 420.3 420.2 420.1 420.0 419.9 419.8 419.8 419.7 419.6 419.5 419.5 419.5
420.1 420.3 420.5 420.6 420.8 420.9 421.0 421.1 421.2 421.2 421.2 421.2 421.2 421.1 421.0 420.9 420.8 420.7 420.5 420.4 420.2 420.1 419.9 419.8 419.7 419.6 419.5 419.5 419.4 419.4 419.4 419.5 419.5 419.6 419.7 419.8 419.9 420.0 420.2 420.3 420.5 420.6 420.7 420.9 421.0 421.1 421.2 421.3 421.3 421.3 421.3 421.3 421.3 421.2 421.1 421.0 420.8 420.7 420.5 420.3 420.2 420.0 419.8 419.6 419.4 419.3 419.1 419.0 418.9 418.8 418.8 418.8 418.8 418.8 418.9 419.0 419.1 419.3 419.4 419.6 419.8 420.0 420.2 420.3 420.5 420.7 420.8 420.9 421.1 421.1
420.2 420.7 421.1 421.5 421.9 422.3 422.5 422.8 422.9 423.0 423.0 423.0 422.8 422.7 422.4 422.1 421.8 421.4 421.0 420.6 420.1 419.7 419.3 418.9 418.5 418.2 417.9 417.7 417.6 417.5 417.5 417.5 417.6 417.8 418.0 418.3 418.6 419.0 419.4 419.8 420.2 420.6 421.1 421.5 421.8 422.2 422.5 422.7 422.9 423.0 423.1 423.1 423.0 422.8 422.6 422.4 422.0 421.7 421.2 420.8 420.4 419.9 419.4 419.0 418.6 418.2 417.8 417.5 417.3 417.1 417.0 417.0 417.0 417.1 417.3 417.6 417.9 418.2 418.6 419.0 419.5 419.9 420.4 420.8 421.3 421.7 422.0 422.3 422.6 422.8
420.4 421.1 421.8 422.4 423.0 423.5 424.0 424.3 424.6 424.7 424.7 424.7 424.5 424.2 423.8 423.3 422.7 422.1 421.5 420.8 420.1 419.4 418.7 418.0 417.4 416.9 416.4 416.1 415.8 415.6 415.6 415.6 415.8 416.1 416.4 416.9 417.4 418.0 418.6 419.3 420.0 420.7 421.4 422.1 422.7 423.3 423.7 424.2 424.5 424.7 424.8 424.8 424.7 424.4 424.1 423.7 423.2 422.6 422.0 421.3 420.6 419.8 419.1 418.4 417.7 417.1 416.6 416.1 415.8 415.5 415.3 415.3 415.3 415.5 415.8 416.1 416.6 417.2 417.8 418.4 419.1 419.9 420.6 421.3 422.0 422.6 423.2 423.7 424.1 424.4
420.5 421.5 422.4 423.3 424.1 424.8 425.4 425.8 426.2 426.4 426.4 426.3 426.0 425.6 425.1 424.4 423.7 422.8 421.9 421.0 420.0 419.0 418.1 417.2 416.4 415.7 415.0 414.5 414.1 413.9 413.8 413.9 414.1 414.4 414.9 415.5 416.3 417.1 417.9 418.9 419.8 420.8 421.8 422.7 423.5 424.3 425.0 425.5 426.0 426.3 426.4 426.4 426.3 426.0 425.5 425.0 424.3 423.5 422.6 421.7 420.7 419.8 418.8 417.8 416.9 416.1 415.4 414.8 414.3 413.9 413.7 413.6 413.7 413.9 414.3 414.8 415.4 416.2 417.0 417.9 418.8 419.8 420.8 421.8 422.7 423.5 424.3 425.0 425.5 426.0
420.6 421.8 423.0 424.1 425.1 425.9 426.7 427.3 427.7 427.9 427.9 427.8 427.5 427.0 426.3 425.5 424.5 423.5 422.4 421.2 420.0 418.8 417.6 416.5 415.4 414.5 413.7 413.1 412.6 412.3 412.2 412.3 412.5 413.0 413.6 414.3 415.2 416.2 417.3 418.5 419.7 420.9 422.1 423.2 424.3 425.3 426.1 426.8 427.4 427.8 427.9 427.9 427.8 427.4 426.9 426.2 425.3 424.3 423.3 422.1 420.9 419.7 418.5 417.3 416.2 415.2 414.3 413.5 412.9 412.4 412.1 412.1 412.2 412.4 412.9 413.5 414.3 415.2 416.3 417.4 418.6 419.8 421.0 422.2 423.3 424.4 425.4 426.2 426.9 427.4
420.7 422.1 423.5 424.8 426.0 427.0 427.9 428.6 429.0 429.3 429.4 429.2 428.8 428.2 427.4 426.4 425.3 424.1 422.8 421.4 419.9 418.5 417.1 415.8 414.6 413.5 412.5 411.8 411.2 410.9 410.7 410.8 411.1 411.6 412.4 413.2 414.3 415.5 416.8 418.2 419.6 421.0 422.4 423.8 425.0 426.2 427.2 428.0 428.7 429.1 429.3 429.4 429.1 428.7 428.1 427.3 426.3 425.1 423.9 422.5 421.1 419.7 418.2 416.8 415.5 414.3 413.2 412.3 411.6 411.1 410.7 410.6 410.8 411.1 411.6 412.4 413.3 414.4 415.6 416.9 418.3 419.7 421.2 422.6 423.9 425.2 426.3 427.3 428.1 428.7
420.8 422.4 424.0 425.4 426.8 428.0 428.9 429.7 430.3 430.6 430.6 430.4 430.0 429.3 428.4 427.3 426.0 424.6 423.1 421.5 419.9 418.3 416.7 415.2 413.8 412.6 411.5 410.6 410.0 409.6 409.4 409.5 409.9 410.5 411.3 412.3 413.5 414.8 416.3 417.9 419.5 421.1 422.7 424.3 425.7 427.0 428.1 429.1 429.8 430.3 430.6 430.6 430.4 429.9 429.2 428.2 427.1 425.8 424.4 422.8 421.2 419.6 418.0 416.4 414.9 413.6 412.3 411.3 410.5 409.9 409.5 409.4 409.5 409.9 410.5 411.4 412.4 413.6 415.0 416.5 418.1 419.7 421.3 422.9 424.5 425.9 427.2 428.3 429.2 429.9
420.9 422.7 424.4 426.0 427.5 428.8 429.9 430.7 431.3 431.6 431.7 431.5 431.0 430.2 429.3 428.0 426.6 425.1 423.4 421.7 419.9 418.1 416.3 414.7 413.2 411.8 410.6 409.7 409.0 408.5 408.3 408.4 408.8 409.5 410.4 411.5 412.8 414.3 415.9 417.6 419.4 421.2 423.0 424.7 426.3 427.7 429.0 430.0 430.8 431.4 431.7 431.7 431.4 430.9 430.1 429.1 427.8 426.4 424.8 423.1 421.4 419.6 417.8 416.0 414.4 412.9 411.6 410.4 409.5 408.8 408.4 408.3 408.4 408.9 409.5 410.5 411.6 413.0 414.5 416.1 417.9 419.7 421.5 423.2 424.9 426.5 427.9 429.1 430.1 430.9
421.0 422.9 424.7 426.5 428.0 429.4 430.6 431.5 432.2 432.5 432.6 432.4 431.8 431.0 430.0 428.7 427.1 425.5 423.7 421.8 419.9 417.9 416.1 414.3 412.6 411.1 409.9 408.9 408.1 407.6 407.4 407.5 407.9 408.6 409.6 410.8 412.2 413.8 415.6 417.4 419.4 421.3 423.2 425.0 426.7 428.3 429.6 430.8 431.6 432.2 432.6 432.6 432.3 431.7 430.9 429.8 428.4 426.9 425.2 423.4 421.5 419.5 417.6 415.7 414.0 412.4 410.9 409.7 408.7 408.0 407.5 407.4 407.6 408.0 408.7 409.7 411.0 412.4 414.1 415.9 417.7 419.6 421.6 423.5 425.3 427.0 428.5 429.8 430.9 431.8
421.0 423.0 425.0 426.8 428.5 429.9 431.2 432.1 432.8 433.2 433.3 433.0 432.5 431.6 430.5 429.1 427.5 425.8 423.9 421.9 419.8 417.8 415.8 414.0 412.2 410.7 409.3 408.2 407.4 406.9 406.7 406.9 407.3 408.0 409.0 410.3 411.8 413.5 415.3 417.3 419.3 421.4 423.4 425.3 427.1 428.7 430.2 431.4 432.3 432.9 433.2 433.2 433.0 432.3 431.5 430.3 428.9 427.3 425.5 423.6 421.6 419.5 417.5 415.5 413.7 411.9 410.4 409.1 408.1 407.3 406.9 406.7 406.9 407.4 408.1 409.2 410.5 412.0 413.8 415.6 417.6 419.6 421.7 423.7 425.6 427.4 429.0 430.4 431.5 432.4
421.1 423.1 425.2 427.0 428.8 430.3 431.6 432.6 433.3 433.7 433.7 433.5 432.9 432.0 430.9 429.4 427.8 426.0 424.0 421.9 419.8 417.7 415.7 413.7 411.9 410.3 409.0 407.8 407.0 406.5 406.3 406.4 406.8 407.6 408.6 410.0 411.5 413.3 415.2 417.2 419.3 421.4 423.5 425.5 427.3 429.0 430.5 431.7 432.7 433.4 433.7 433.7 433.4 432.8 431.9 430.6 429.2 427.5 425.7 423.7 421.6 419.5 417.4 415.4 413.4 411.7 410.1 408.7 407.7 406.9 406.4 406.3 406.4 406.9 407.7 408.8 410.2 411.8 413.5 415.5 417.5 419.6 421.7 423.8 425.8 427.6 429.3 430.7 431.9 432.8
421.1 423.2 425.2 427.2 428.9 430.5 431.8 432.8 433.5 433.9 434.0 433.7 433.1 432.2 431.0 429.6 427.9 426.1 424.1 422.0 419.8 417.7 415.6 413.6 411.8 410.2 408.8 407.6 406.8 406.2 406.0 406.2 406.6 407.4 408.4 409.8 411.4 413.1 415.1 417.1 419.3 421.4 423.5 425.6 427.5 429.2 430.7 431.9 432.9 433.6 433.9 433.9 433.6 433.0 432.1 430.8 429.3 427.6 425.8 423.7 421.6 419.5 417.4 415.3 413.3 411.5 409.9 408.6 407.5 406.7 406.2 406.0 406.2 406.7 407.5 408.6 410.0 411.6 413.4 415.4 417.5 419.6 421.8 423.9 425.9 427.7 429.4 430.9 432.1 433.0
