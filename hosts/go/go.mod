module riskbands

go 1.24
