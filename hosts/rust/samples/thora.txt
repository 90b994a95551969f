Þóra hét kona. Hon var væn ok vitr. Ketill hét bróðir hennar;
hann var mikill maðr ok [...] vel vígr. Þat var einn dag um sumarit, at þau fóru til sels.
Nú er þar til má[ls at] taka, at Bárðr kom heim. Þeir skildu með vináttu.
Ok lýkr hér þessi sögu.
