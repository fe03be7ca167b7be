expect Scale.log_odds_ratio.back_transform(0.0) == 1.0
expect Scale.log_risk_ratio.back_transform(2.0.ln()).is_near(2.0, 1e-15)
expect Scale.fisher_z.back_transform(0.5.atanh()).is_near(0.5, 1e-15)
expect Scale.mean_difference("kg").back_transform(-3.0) == -3.0
expect "{Scale.mean_difference("kg")}" == "mean difference in kg"
