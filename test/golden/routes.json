[
{"name":"Lake","properties":{"name":"Lake","by":"Ann"},"steps":[{"segment":"S1","direction":"forward"},{"segment":"S2","direction":"forward"}]},
{"name":"Peak","properties":{"name":"Peak"},"steps":[{"segment":"S3","direction":"forward"},{"segment":"S1","direction":"backward"}]}
]
