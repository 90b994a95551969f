Grímr hét maðr. Hann var mikill maðr ok sterkr, en ekki vinsæll.
Þat var einn dag um haustit, at skip kom af hafi. Nú er þar til máls at taka,
er Þóra var. Þeir skildu með vináttu, ok er nú kyrrt um hríð.
Ok lýkr þar þessi sögu.
